// The cook, her guest and the crowd.
import ./sprite { Sprite }

// Her face is blank here, since it changes with her mood.
pub const cook = Sprite("""
  ...........kkkkkkkkkk...........
  .........kkrrrrrrrrrrkk.........
  ........krrryrrrrrryrrrk........
  .......krryrrrryyrrrryrrk.......
  .......krrrrrrrrrrrrrrrrk.......
  ......krrryyyyyyyyyyyyrrrk......
  ......kryyykkkkkkkkkkyyyrk......
  ......krrykbbbbbbbbbbkyrrk......
  ......krykbbbbbbbbbbbbkyrk......
  ......krykbbbbbbbbbbbbkyrk......
  ......krykbbbbbbbbbbbbkyrk......
  ......krykbbbbbbbbbbbbkyrk......
  ......krykbbbbbbbbbbbbkyrk......
  ......krykbbbbbbbbbbbbkyrk......
  ......krykbbbbbbbbbbbbkyrk......
  ......krrykbbbbbbbbbbkyrrk......
  .....krrrykbbbbbbbbbbkyrrrk.....
  .....kryrrykbbbbbbbbkyrryrk.....
  .....krrrrrykkkkkkkkyrrrrrk.....
  ....kkrrryrryyyyyyyyrryrrrkk....
  ..kkggkrrrrrrrrrrrrrrrrrrkggkk..
  .kgggggkkrryrrryyrrryrrkkgggggk.
  .kggyggggkkrrrrrrrrrrkkggggyggk.
  kgggggggkwwkkrrrrrrkkwwkgggggggk
  kgyggkggkwwwwkkrrkkwwwwkggkggygk
  kggggkgykwwwwwwkkwwwwwwkygkggggk
  kkkkkkggkwwwwwwwwwwwwwwkggkkkkkk
  kbbbbkkkkkkwwwwwwwwwwkkkkkkbbbbk
  kbbbbbybbbbkwwwwwwwwkbbbbybbbbbk
  .kbbbbybbbbbkwwwwwwkbbbbbybbbbk.
  """)

pub const guest = Sprite("""
  ................................
  ..........kkkkkkkkkkkk..........
  .........kwwwwwwwwwwwwk.........
  ........kwwywwywwywwywwk........
  ........kwywwywwwwywwywk........
  ........kwwwwwwwwwwwwwwk........
  ........kkkkkkkkkkkkkkkk........
  ........kkbbbbbbbbbbbbkk........
  ........kkbbbbbbbbbbbbkk........
  ........kbbbbbbbbbbbbbbk........
  .......kbbbbbbbbbbbbbbbbk.......
  .......kbbbbbbbbbbbbbbbbk.......
  .......kbbbbbbbbbbbbbbbbk.......
  ........kbbbbbbbbbbbbbbk........
  ........kbbbbbbbbbbbbbbk........
  .........kbbbbbbbbbbbbk.........
  .........kbbbbbbbbbbbbk.........
  ..........kkbbbbbbbbkk..........
  ..........kgkkkkkkkkgk..........
  ......kkkkkggggggggggkkkkk......
  ...kkkwwwwwkggggggggkwwwwwkkk...
  ..kwwwwwwwwwkkggggkkwwwwwwwwwk..
  .kwwwwwwwwwwwwkggkwwwwwwwwwwwwk.
  .kwwwwwwwwwwywwkkwwywwwwwwwwwwk.
  kwwwwkwwwwwwwwwwwwwwwwwwwwkwwwwk
  kwwwwkwwwwwwywwwwwwywwwwwwkwwwwk
  kkkkkkwwwwwwwwwwwwwwwwwwwwkkkkkk
  kbbbbkkkkkkwwwwwwwwwwkkkkkkbbbbk
  kbbbbbbbbbbkwwwwwwwwkbbbbbbbbbbk
  .kbbbbbbbbbbkwwwwwwkbbbbbbbbbbk.
  """)

pub type Mood = warm | thinking | delighted | impressed

// A face is drawn over the cook or the guest, at this offset.
pub const face_x = 10
pub const face_y = 8

pub fn face(mood: Mood) -> Sprite {
  match mood {
    :warm => warm_face
    :thinking => thinking_face
    :delighted => delighted_face
    :impressed => impressed_face
  }
}

const warm_face = Sprite("""
  ............
  ............
  ..kk....kk..
  ..kk....kk..
  ............
  ............
  ...k....k...
  ....kkkk....
  """)

const thinking_face = Sprite("""
  ........kkk.
  ............
  .kkk....kk..
  ..kk....kk..
  ............
  ............
  ........k...
  .....kkk....
  """)

const delighted_face = Sprite("""
  ............
  ............
  ..kk....kk..
  .k..k..k..k.
  ............
  ............
  ...kwwwwk...
  ....kkkk....
  """)

const impressed_face = Sprite("""
  ..kk....kk..
  ............
  ..kk....kk..
  ..kk....kk..
  ............
  ............
  .....kk.....
  .....kk.....
  """)

pub const crown = Sprite("""
  .w....ww....w.
  .y....yy....y.
  .yy..yyyy..yy.
  .yyyyyyyyyyyy.
  .ygyyyrryyygy.
  kyyyyyyyyyyyyk
  kkkkkkkkkkkkkk
  """)

// Each onlooker is drawn once, with c for their clothes, and then dressed in several colors.
pub const onlookers = ["g", "r", "w", "y", "d"].flat_map(
  cloth => [in_a_cap, in_a_scarf, child].map(drawing => Sprite(drawing.replace("c", cloth)))
)

const in_a_cap = """
  ..kkkkk..
  .kwwwwwk.
  .kwywywk.
  .kbbbbbk.
  .kbkbkbk.
  .kbbbbbk.
  ..kbbbk..
  .kccbcck.
  kccccccck
  kccccccck
  kckccckck
  kbkccckbk
  kkkccckkk
  ..kccck..
  """

const in_a_scarf = """
  .........
  ...kkk...
  ..kccck..
  .kccccck.
  kcbbbbbck
  kcbkbkbck
  kcbbbbbck
  kccbbbcck
  .kccccck.
  kccpcpcck
  kccccccck
  kcpcpcpck
  kccccccck
  kccccccck
  """

const child = """
  .........
  .........
  .........
  .........
  ..kkkkk..
  .kkkkkkk.
  .kbbbbbk.
  .kbkbkbk.
  .kbbbbbk.
  ..kbbbk..
  .kccccck.
  kbcccccbk
  .kccccck.
  .kccccck.
  """
