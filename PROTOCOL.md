# The serial protocol
The line carries eight bits a byte, with no parity and no flow control.

## Frames
Every message, in either direction, is one frame of 22 bytes. Numbers are big-endian.

| Bytes | Field | Value |
|-|-|-|
| 0 | marker | 0xA5 |
| 1 | kind | an ASCII letter, from the tables below |
| 2 to 5 | sequence number | unsigned |
| 6 to 9, 10 to 13, 14 to 17 | a, b, c | signed, and zero where the kind doesn't use them |
| 18 to 21 | checksum | the CRC-32 of bytes 0 to 17, as in gzip |

Lengths are in micrometers and volumes in nanoliters. Positions are absolute, and Z grows upward.

## Commands
| Kind | Command | a | b |
|-|-|-|-|
| `H` | Start a session. Nothing moves | | |
| `Z` | Move Z alone | z | |
| `X` | Move X and Y, leaving Z alone | x | y |
| `A` | Aspirate | volume, 0 or more | |
| `D` | Dispense | volume, 0 or more | |

## Replies
A reply has the sequence number of the command that it's about. The handler may send any number of position reports for a command, and then sends one acknowledgement or one rejection.

| Kind | Reply | a | b | c |
|-|-|-|-|-|
| `p` | Position report: the command is still under way | x | y | z |
| `k` | Acknowledgement: the command is done, and the arm is at rest | x | y | z |
| `r` | Rejection | the reason | the maker's code, for reason 4 | |

The reasons are 1 for a command that's out of sequence, 2 if the pipette can't hold the volume, 3 if it doesn't have the volume, and 4 for a hardware fault. After any but the last, nothing has moved.

## Damage
A receiver that doesn't find a marker and a matching checksum skips one byte and tries again. It ignores a frame that it doesn't understand, and answers neither.

## Sessions
`H` may have any sequence number, and the host picks one at random. Each later command has the next number, wrapping to 0 after 2³² − 1, and the handler rejects one that doesn't as out of sequence. So it never carries out a frame twice, or one from a session that a restart or a newer `H` has ended. It carries out commands in the order that they arrive.
