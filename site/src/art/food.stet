// A picture of each filling.
import ../rules/menu { Filling }
import ./sprite { Sprite }

pub fn picture(filling: Filling) -> Sprite {
  match filling {
    :egg => egg
    :mince => mince
    :onion => onion
    :chili => chili
    :banana => banana
    :chocolate => chocolate
  }
}

const egg = Sprite("""
  ....kkkk....
  ..kkwwwwkk..
  .kwwwwwwwwk.
  kwwwyyyywwk.
  kwwyywyyywwk
  kwwyyyyyywwk
  kwwyyyyyywwk
  .kwwyyyywwwk
  .kwwwwwwwwk.
  ..kwwwwwwwk.
  ...kkwwwkk..
  .....kkk....
  """)

const mince = Sprite("""
  ............
  ....kkkk....
  ...krrbrk...
  ..krbrrdrk..
  .kkrrdrrbkk.
  .krdrrbrrrk.
  krrrbrrrdrrk
  krbrrrdrrbrk
  krrdrbrrrrrk
  kbrrrrrbrrbk
  .kbrrbrrbbk.
  ..kkkkkkkk..
  """)

const onion = Sprite("""
  .....kk.....
  ....kddk....
  ....kppk....
  ..kkppppkk..
  .kppwppwppk.
  kppwppppwppk
  kpwppwpppwpk
  kpwppwpppwpk
  kppwppppwppk
  .kppwppwppk.
  ..kkppppkk..
  ....kddk....
  """)

const chili = Sprite("""
  .........kk.
  ........kbk.
  ......kkbkk.
  .....kgggggk
  .....kgwgggk
  ....kgwgggk.
  ....kgwgggk.
  ...kgggggk..
  .kkgggggk...
  kggggggk....
  .kgggkk.....
  ..kkk.......
  """)

const banana = Sprite("""
  ........kk..
  .......kbbk.
  ........kyk.
  .......kyyyk
  .......kwyyk
  ......kwyyyk
  .....kwyyyyk
  .kkkkwyyyyk.
  kbyyyyyyybk.
  kyyyyyyybk..
  .kkyyybbk...
  ...kkkkk....
  """)

const chocolate = Sprite("""
  .kkkkkkk....
  .kdbbkdbk...
  .kbbbkbbbkk.
  .kbbbkbbbbk.
  .kkkkkkkkkk.
  .kdbbkdbbbk.
  .kbbbkbbbbk.
  .kbbbkbbbbk.
  .kkkkkkkkkk.
  .kdbbkdbbbk.
  .kbbbkbbbbk.
  .kkkkkkkkkk.
  """)
