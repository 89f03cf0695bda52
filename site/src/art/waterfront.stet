// The buildings, boats and lights of the waterfront.
import ./sprite { Sprite }

pub const house_of_wonders = Sprite("""
  ...............pp...............
  ..............pppp..............
  .............pppppp.............
  ..............pddp..............
  ..............pddp..............
  ..............pppp..............
  .............pppppp.............
  .............pkppkp.............
  .............pkppkp.............
  ....pppppppppppppppppppppppp....
  ..pppppppppppppppppppppppppppp..
  pppppppppppppppppppppppppppppppp
  .pkkpkypkkpkkpykkypkkpkkpykpkkp.
  .pkkpkypkkpkkpykkypkkpkkpykpkkp.
  pppppppppppppppppppppppppppppppp
  .pkkpkkpkkpykpkkkkpkypkkpkkpkkp.
  .pkkpkkpkkpykpkkkkpkypkkpkkpkkp.
  pppppppppppppppppppppppppppppppp
  .pykpkkpkkpkkppppppkkpkkpkkpkyp.
  .pykpkkpkkpkkppyyppkkpkkpkkpkyp.
  .ppppppppppppppyypppppppppppppp.
  """)

pub const old_town = Sprite("""
  ....p.......................
  ...ppp......................
  ...pyp...........p..........
  ..ppppp.........ppp.........
  ...ppp........ppppppp.......
  ...ppp.......ppppppppp......
  ...ppp.p.p.p.ppppppppp......
  ...ppp.ppppp.ppppppppp.p.p.p
  pppppp.ppypp.ppkppkppp.ppppp
  ppyppppppppppppkppkppppppypp
  pppppppppkpppppppppppppppppp
  pppppppppppppppppppppppppppp
  """)

pub const palm = Sprite("""
  ..ggg..ggg...
  .g..gggg..gg.
  g..gggggg...g
  ..gg.bb.gg...
  .g...b...g...
  .g...b....g..
  .....b.......
  ......b......
  ......b......
  ......b......
  ......b......
  .......b.....
  .......b.....
  .......b.....
  .......b.....
  """)

pub const dhow = Sprite("""
  ................b.
  ..............bbd.
  ............bbddd.
  ..........bbddddd.
  ........bbddddddd.
  ......bbddddddddd.
  ....bbdddddddddd..
  ..bbdddddddddddd..
  bb.......b..dddd..
  .b.......b......bb
  ..bbbbbbbbbbybbbb.
  ....bbbbbbbbbbbb..
  """)

pub const moon = Sprite("""
  ..www..
  .www...
  www....
  www....
  www....
  .wwww.w
  ..wwww.
  """)

pub const lanterns = ["r", "y", "g"].map(glass => Sprite(lantern.replace("c", glass)))

const lantern = """
  ..b..
  .bbb.
  ccccc
  ccwcc
  ccwcc
  ccccc
  .bbb.
  """
