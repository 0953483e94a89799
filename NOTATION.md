# The notation
A dictionary is a UTF-8 text file with one entry on each line. `#` starts a comment, which runs to
the end of its line. Blank lines are skipped. Lines end with LF or CR LF. Any other line break is a
mistake, even in a comment: a lone CR, a vertical tab, a form feed, U+0085, U+2028 or U+2029. The
file may begin with a byte-order mark. Spaces and tabs may go around any symbol, but not inside a
pose or a marked HAND.

    WORD | REGION | HAND | STEPS
    CASA | BR     | >    | = B.neutro.toque *2

- **WORD** is the Portuguese gloss. It can't hold `|`, `#`, `<`, `>` or a control character, and
  needs more than spaces and invisible characters.
- **REGION** is `BR` for the whole country, or the two capital letters of a state or the Federal
  District: `AC AL AM AP BA CE DF ES GO MA MG MS MT PA PB PE PI PR RJ RN RO RR RS SC SE SP TO`.
- **HAND** is the dominant hand: `>` for the right, and `<` for the left. It may be *marked*,
  as `>!` or `<!`, with no gap before the `!`.
- **STEPS** is one or more of the forms below, with `;` between them.

Everywhere, `<` is the signer's left and `>` is the signer's right.

## Poses
A pose says what one hand does in one step, as `HANDSHAPE.PLACE.MOVEMENT`: `L.ombro>.reto<` is an
L hand at the right shoulder that moves straight to the left.

| Feature | Codes |
|-|-|
| Handshape | `A B C D E F G I L M N O P R S T U V W X Y` from the manual alphabet, and `1 4 5` |
| Place, with no side | `testa` forehead, `nariz` nose, `boca` mouth, `queixo` chin, `barriga` belly |
| Place, with `<` or `>` | `olho` eye, `orelha` ear, `bochecha` cheek, `ombro` shoulder |
| Place, in the middle or with `<` or `>` | `peito` chest, `neutro` the space in front of the signer |
| Movement, with no side | `parado` still, `toque` tap, `cima` up, `baixo` down, `frente` away, `tras` back, `abre` open, `fecha` close, `torce` twist |
| Movement, toward `<` or `>` | `reto` straight, `arco` arc, `circulo` circle (the way it goes at the top) |

The *mirror image* of a pose has each `<` and `>` exchanged.

## Steps and their shorthand
The dominant hand always comes first. P and Q stand for poses.

| Form | Name | Means |
|-|-|-|
| `P & Q` | spelled out | One step. Either hand, but not both, may be `-`, at rest. |
| `P` | one-handed | `P & -` |
| `= P` | mirrored | `P & Q`, where Q is the mirror image of P |
| `~ P` | alternating | Two steps. The dominant hand does P while the other waits, and then it waits while the other does the mirror image. A waiting hand has its shape and place, and is `parado`. |
| `P / B.neutro` | held | `P & B.neutro.parado`, for any handshape and place |

Any of these may end with `*2` to `*9`, to do it that many times. So these are the same:

    ~ S.neutro>.frente
    S.neutro>.frente / S.neutro< ; S.neutro>.parado & S.neutro<.frente

## Signs with a fixed direction
Most signs become their mirror image when the other hand is dominant. Mark the HAND of one that
keeps its direction whichever hand makes it:

    ESQUERDA | BR | >! | L.neutro.reto<
    DIREITA  | BR | <! | L.neutro.reto>

The steps and their shorthand mean what they do in any entry. The mark covers the whole entry, both
its places and its movements. A `!` in a word or a comment marks nothing.
