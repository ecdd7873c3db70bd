# The serial protocol
The line carries eight bits a byte, with no parity and no flow control.

## Frames
Every message, in either direction, is one frame of 28 bytes. Each number has 32 bits, and is sent as five bytes, most significant first. The first holds its top four bits, and the others hold seven each. The bits above those are zero.

| Bytes | Field | Value |
|-|-|-|
| 0 | marker | 0xA5 |
| 1 | kind | an ASCII letter, from the tables below |
| 2 to 6 | sequence number | unsigned |
| 7 to 11, 12 to 16, 17 to 21 | a, b, c | two's complement, and zero where the kind doesn't use them |
| 22 to 26 | checksum | the CRC-32 of bytes 0 to 21 as they're sent, as in gzip |
| 27 | end | 0x96 if the kind is `H`, and otherwise 0xC3 |

Lengths are in micrometers and volumes in nanoliters. Positions are absolute, and Z grows upward.

## Commands
| Kind | Command | a | b |
|-|-|-|-|
| `H` | Start a session. Nothing moves | | |
| `Z` | Move Z alone | z | |
| `X` | Move X and Y, leaving Z alone | x | y |
| `A` | Aspirate | volume, 0 or more | |
| `D` | Dispense | volume, 0 or more | |

## Replies
A reply has the sequence number of the command that it's about. The handler may send any number of position reports for a command, and then sends one acknowledgement or one rejection.

| Kind | Reply | a | b | c |
|-|-|-|-|-|
| `p` | Position report: the command is still under way | x | y | z |
| `k` | Acknowledgement: the command is done, and the arm is at rest | x | y | z |
| `r` | Rejection | the reason | the maker's code, for reason 4 | |

The reasons are 1 for a command that's out of sequence, 2 if the pipette can't hold the volume, 3 if it doesn't have the volume, and 4 for a hardware fault. After any but the last, nothing has moved.

## Damage
A receiver acts only on a whole frame, with its marker, five well-formed numbers, a matching checksum and the right end. If it doesn't find one, it skips one byte and tries again. It ignores a frame that it doesn't understand, and answers neither. A handler that restarts forgets any part of a frame that it has received.

Every byte between the marker and the end is below 0x80, so an end can't be mistaken for any other part of a frame. A frame that was cut short is therefore never completed by the next one, and never hides it. A hello has an end of its own, so that it can't complete another command even if the line loses the hello's first bytes too.

## Sessions
`H` may have any sequence number, and the host picks one at random. Each later command has the next number, wrapping to 0 after 2³² − 1, and the handler rejects one that doesn't as out of sequence. So it never carries out a frame twice, or one from a session that a restart or a newer `H` has ended. It carries out commands in the order that they arrive.
