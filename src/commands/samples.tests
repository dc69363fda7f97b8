// The tables that the tests of several subjects share.
import ../tables { header }

pub const upton: Str = embed "../../examples/upton.csv"

// Lot 4 stops 0.02 short of Elm, and lot 6 stops 0.02 short of lot 2's corner.
pub const elm = header + """
  Elm,lane,,,"POLYGON ((0 30, 60 30, 60 40, 0 40, 0 30))"
  Ash,lane,,,"POLYGON ((60 -30, 70 -30, 70 70, 60 70, 60 -30))"
  1,lot,John Smith,,"POLYGON ((0 0, 20 0, 20 30, 0 30, 0 0))"
  2,lot,Bo Lind,2 Elm,"POLYGON ((20 0, 40 0, 40 30, 20 30, 20 0))"
  3,lot,John Smith,,"POLYGON ((40 0, 60 0, 60 30, 40 30, 40 0))"
  4,lot,Di Rao,4 Elm,"POLYGON ((0 40.02, 60 40.02, 60 70, 0 70, 0 40.02))"
  5,lot,Eva Marsh,Mill House,"POLYGON ((20 -30, 40 -30, 40 0, 20 0, 20 -30))"
  6,lot,Finn Doyle,6 Ash,"POLYGON ((40.02 -30, 60 -30, 60 -0.02, 40.02 -0.02, 40.02 -30))"
  7,lot,Gita Shah,The Forge,"POLYGON ((0 -30, 20 -30, 20 0, 0 0, 0 -30))"
  """

// Lots 1 to 3 are north of Elm, and 4 to 7 south of it, with 8 to 10 behind them. Lots 11 and 12
// enclose 13 to 15.
pub const green = header + """
  Elm,lane,,,"POLYGON ((0 30, 120 30, 120 40, 0 40, 0 30))"
  1,lot,Ann Finch,1 Elm,"POLYGON ((0 40, 40 40, 40 70, 0 70, 0 40))"
  2,lot,Bo Lind,2 Elm,"POLYGON ((40 40, 80 40, 80 70, 40 70, 40 40))"
  3,lot,Cy Brandt,3 Elm,"POLYGON ((80 40, 120 40, 120 70, 80 70, 80 40))"
  4,lot,Di Rao,4 Elm,"POLYGON ((0 0, 30 0, 30 30, 0 30, 0 0))"
  5,lot,Eva Marsh,5 Elm,"POLYGON ((30 0, 60 0, 60 30, 30 30, 30 0))"
  6,lot,Eva Marsh,5 Elm,"POLYGON ((60 0, 90 0, 90 30, 60 30, 60 0))"
  7,lot,Gita Shah,7 Elm,"POLYGON ((90 0, 120 0, 120 30, 90 30, 90 0))"
  8,lot,Gita Shah,7 Elm,"POLYGON ((0 -30, 30 -30, 30 0, 0 0, 0 -30))"
  9,lot,Eva Marsh,5 Elm,"POLYGON ((30 -30, 75 -30, 75 0, 30 0, 30 -30))"
  10,lot,Hugo Costa,The Forge,"POLYGON ((75 -30, 120 -30, 120 0, 75 0, 75 -30))"
  11,lot,Ivo Nash,West Farm,"POLYGON ((0 -30, 60 -30, 60 -50, 30 -50, 30 -70, 60 -70, 60 -90, 0 -90, 0 -30))"
  12,lot,Jo Pike,East Farm,"POLYGON ((120 -30, 60 -30, 60 -50, 90 -50, 90 -70, 60 -70, 60 -90, 120 -90, 120 -30))"
  13,lot,Kit Orr,The Barn,"POLYGON ((30 -70, 60 -70, 60 -50, 30 -50, 30 -70))"
  14,lot,Jo Pike,East Farm,"POLYGON ((60 -70, 90 -70, 90 -60, 60 -60, 60 -70))"
  15,lot,Lea Voss,The Mill,"POLYGON ((60 -60, 90 -60, 90 -50, 60 -50, 60 -60))"
  """

// The block of `green`, with awkward names and addresses.
pub const post = green
  .replace("Ann Finch,1 Elm", `"Finch, Ann","Flat 2, 1 Elm"`)
  .replace("Bo Lind", `"Robert ""Bo"" Lind"`)
  .replace("Cy Brandt,3 Elm", "Zoë O'Brandt,")
  .replace("8,lot,Gita Shah,7 Elm", "8,lot,GITA  SHAH,7 elm")

// Lot 1 is on the southwest corner of a crossroads, and the lots near it are named by direction.
// Lots 7 and 9 are both Elsa Marsh's, with the invisible marks that pasting left.
pub const cross = header + """
  Main,lane,,,"POLYGON ((-60 0, 100 0, 100 10, -60 10, -60 0))"
  Side,lane,,,"MULTIPOLYGON (((0 -30, 10 -30, 10 0, 0 0, 0 -30)), ((0 10, 10 10, 10 70, 0 70, 0 10)))"
  1,lot,Ann,1 Main,"POLYGON ((-30 -30, 0 -30, 0 0, -30 0, -30 -30))"
  NW,lot,Bob,2 Main,"POLYGON ((-60 10, -30 10, -30 40, -60 40, -60 10))"
  N,lot,Cy,4 Main,"POLYGON ((-30 10, 0 10, 0 40, -30 40, -30 10))"
  NE,lot,Di,6 Main,"POLYGON ((10 10, 40 10, 40 40, 10 40, 10 10))"
  ENE,lot,Ed,8 Main,"POLYGON ((40 10, 70 10, 70 40, 40 40, 40 10))"
  E,lot,Flo,3 Main,"POLYGON ((10 -30, 40 -30, 40 0, 10 0, 10 -30))"
  7\u{200e},lot,Elsa Marsh\u{200f},\u{202a}2 Mill Lane\u{202c},"POLYGON ((200 0, 210 0, 210 10, 200 10, 200 0))"
  8,lot,Gus,8 Mill Lane,"POLYGON ((210 0, 220 0, 220 10, 210 10, 210 0))"
  9,lot,Elsa \u{200b} Marsh,\u{feff}2 Mill Lane,"POLYGON ((220 0, 230 0, 230 10, 220 10, 220 0))"
  """

// Lot 5 is a well, which fills a hole in lot 2.
pub const well = header + """
  Elm,lane,,,"POLYGON ((0 20, 40 20, 40 30, 0 30, 0 20))"
  1,lot,Ann,1 Elm,"POLYGON ((0 0, 20 0, 20 20, 0 20, 0 0))"
  2,lot,Bob,2 Elm,"POLYGON ((20 0, 40 0, 40 20, 20 20, 20 0), (25 5, 30 5, 30 10, 25 10, 25 5))"
  3,lot,Cy,3 Elm,"POLYGON ((0 -20, 20 -20, 20 0, 0 0, 0 -20))"
  4,lot,Ann,1 Elm,"POLYGON ((20 -20, 40 -20, 40 0, 20 0, 20 -20))"
  5,lot,Water Board,PO Box 9,"POLYGON ((25 5, 30 5, 30 10, 25 10, 25 5))"
  """
