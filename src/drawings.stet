// The drawings that the lineup's items are cut from. A # is in every item of a kind. An item also
// has either the a or the A cells, and either the b or the B cells, so that each drawing gives four
// near twins. Those parts are at least two cells thick, so that a few scans can show them.

pub const kettle = """
  .......########...
  ......##########..
  .....###......###.
  .....##........##.
  .....##..bbbb..##.
  aa...##..bbbb..##.
  aaa..############.
  aaa...##########..
  .aaa.############.
  ..aa##############
  ...a##############
  AA..##############
  AAA.##############
  AAAA##############
  .AAA##############
  .....############.
  .....BBB......BBB.
  .....BBB......BBB.
  """

pub const anchor = """
  .......####.......
  ......##..##......
  ......##..##......
  .......####.......
  ...aaaaa##aaaaa...
  ...aaaaa##aaaaa...
  ........##........
  ....AAAA##AAAA....
  ....AAAA##AAAA....
  ........##........
  .#......##......#.
  ###bb...##...bb###
  ###bbb..##..bbb###
  ###.....##.....###
  .###....##....###.
  ..#####.##.#####..
  BB..##########..BB
  BBB....####....BBB
  """

pub const key = """
  ......######......
  .....########.....
  ....###....###....
  ....##......##....
  ....##......##....
  ....###....###....
  .....########.....
  ......######......
  ........##........
  ........##........
  ....AAAA##aaaa....
  ....AAAA##aaaa....
  ........##........
  ........##........
  ...BBBBB##bbbbb...
  ...BBBBB##bbbbb...
  ...BB...##...bb...
  ........##........
  """

pub const padlock = """
  ......######......
  .....########.....
  ....###....###....
  ....##......##....
  ...AAA......aaa...
  ...AAA......aaa...
  ...AAA......aaa...
  ..##############..
  .################.
  .######BBBB######.
  .######BBBB######.
  .######BBBB######.
  .################.
  .######bbbb######.
  .######bbbb######.
  .######bbbb######.
  .################.
  ..##############..
  """

pub const bell = """
  ....AAA....aaa....
  ....AAAA..aaaa....
  .....AAA##aaa.....
  .......####.......
  ......######......
  .....########.....
  ....##########....
  ....##########....
  ....##########....
  ....##########....
  ...############...
  ...############...
  ..##############..
  .################.
  ##################
  ....BBB....bbb....
  ...BBBB....bbbb...
  ...BBB......bbb...
  """

pub const trophy = """
  ....##########....
  aaaa##########bbbb
  aaaa##########bbbb
  aa..##########..bb
  aa..##########..bb
  ....##########....
  AA..##########..BB
  AA...########...BB
  AAAAA########BBBBB
  .AAAAA######BBBBB.
  .......####.......
  ........##........
  ........##........
  ........##........
  .......####.......
  .....########.....
  ....##########....
  ....##########....
  """

pub const hammer = """
  ...AAA.####.......
  ..AAAA#######.###.
  .AAA#############.
  ....#############.
  .aaa#############.
  ..aaaa#######.###.
  ...aaa.####.......
  ........##........
  ........##........
  ......BB##BB......
  ......BB##BB......
  ......BB##BB......
  ........##........
  ........##........
  ........##........
  ......bb##bb......
  ......bb##bb......
  ......bb##bb......
  """

pub const fish = """
  ..................
  ...AAA..aaa.......
  ...AAA..aaaa......
  ...AAAA.aaaa......
  ....#######.....##
  ..###########..###
  .#############.###
  ##..##############
  ##..#############.
  #################.
  ##################
  .#############.###
  ..###########..###
  ....#######.....##
  ...BBBB.bbbb......
  ...BBB..bbbb......
  ...BBB..bbb.......
  ..................
  """
