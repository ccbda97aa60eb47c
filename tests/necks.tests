// Examples of necks. A place is written as column,row,layer.

import resin { Cell, Settings, Shape }
import ./descriptions { events_in }
import ./inspection { all_events, necks_among }
import ./pictures { runs_in }

fn necks_in(pictures: [Str], max_load: u64, overhang: u32 = 0) -> List<Text> {
  events_in(pictures, overhang, max_load).filter(line => line.contains("neck"))
}

test "a neck may carry its limit, and is reported once for more" {
  expect necks_in(["###", ".#.", ".#.", "###"], 5) == []
  expect necks_in(["###", ".#.", ".#.", "###", ".#.", ".#."], 5)
    == ["4: neck of 1 at 1,0,1 carries 6"]
}

test "the hold on the plate can be overloaded too" {
  expect necks_in(["#", "#####"], 5) == ["1: neck of 1 at 0,0,0 carries 6"]
}

test "a joint is only as wide as the two layers' overlap" {
  expect necks_in(["#####", "....#####"], 4) == ["1: neck of 1 at 4,0,1 carries 5"]
  expect necks_in(["#####", ".....#####"], 4, overhang: 1) == ["1: neck of 1 at 5,0,1 carries 5"]
}

test "two ankles share a load" {
  expect necks_in(["#####", "#...#", "#####", "#####"], 6) == []
  expect necks_in(["#####", "#...#", "#####", "#####"], 5) == ["3: neck of 2 at 0,0,1 carries 12"]
}

test "an ankle and a knee share a load, though they're in different layers" {
  figure = ["#######", "#...###", "###.###", "###...#", "###.###", "#######", "#######"]
  expect necks_in(figure, 14) == []
  expect necks_in(figure, 13) == ["6: neck of 2 at 0,0,1 carries 28"]
}

test "so do an ankle and a hip that barely touches the other leg" {
  figure = ["#########", "..#...###", ".###..###", "#######", "#######", "#######"]
  expect necks_in(figure, 13) == []
  expect necks_in(figure, 12) == ["5: neck of 2 at 2,0,1 carries 25"]
}

test "a thin arm isn't hidden by a thick trunk beside it" {
  expect necks_in(["#########", "#####...#", "#####.###", "#####.###"], 6)
    == ["3: neck of 1 at 8,0,1 carries 7"]
}

test "a trunk carries all its branches, even those that have ended" {
  expect necks_in(["#####", "..#..", "#####", "#...#", "#....", "#...."], 9)
    == ["5: neck of 1 at 2,0,1 carries 10"]
}

test "an island stands on no neck, but loads the limb that it joins" {
  expect necks_in(["", "#", "####", "####"], 2) == []
  expect necks_in(["####", "#.....", "#.####", "#.####", "###"], 13)
    == ["4: neck of 1 at 0,0,1 carries 14"]
}

test "a lantern's chain is a neck, once it joins the piece on the plate" {
  lantern = ["##########", "##########.######", "##########.######", "##########.#", "############"]
  for max_load in [u64(8), 12] {
    expect events_in(lantern, 0, max_load) == [
      "1: island of 6 at 11,0,1",
      "4: piece of 13 at 11,0,1 joins 0,0,0",
      "4: neck of 1 at 11,0,4 carries 13",
    ]
  }

  expect necks_in(lantern, 13) == []
  expect events_in(lantern[..4], max_load: 8)
    == ["1: island of 6 at 11,0,1", "end: loose piece of 13 at 11,0,1"]
}

test "a lantern may hang on a chain that leans" {
  lantern = [
    "##########", "##########....####", "##########....####", "##########..##", "##############",
  ]
  expect necks_in(lantern, 7, overhang: 1) == ["4: neck of 1 at 13,0,3 carries 8"]
  expect necks_in(lantern, 8, overhang: 1) == []
}

// The pictures go on from column 20, and from layer 1.
fn necks_beside_a_wall(pictures: [Str], max_load: u64) -> List<Text> {
  wall = "#".repeat(20)
  layers = [wall] + pictures.map(picture => wall + picture)
  necks_in(layers.map(layer => layer[..]), max_load)
}

test "two chains share a lantern's load" {
  lantern = [".########", ".########", ".#......#", "#########"]
  expect necks_beside_a_wall(lantern, 8) == ["4: neck of 2 at 21,0,4 carries 18"]
  expect necks_beside_a_wall(lantern, 9) == []
}

test "a layer reports one neck for each island that it joins to the plate" {
  lanterns = [".#####.######", ".#####.######", ".#.....#"]
  expect necks_beside_a_wall(lanterns[..] + ["########"], 10)
    == ["4: neck of 1 at 21,0,4 carries 11", "4: neck of 1 at 27,0,4 carries 13"]
  expect necks_beside_a_wall(lanterns[..] + [".#######", ".#######", "########"], 10)
    == ["6: neck of 1 at 27,0,4 carries 13"]
}

test "of two chains with as little to spare, the earlier is reported, after the wall" {
  expect necks_beside_a_wall([".#####.#####", ".#.....#", ".#######", "########"], 5)
    == ["4: neck of 20 at 0,0,0 carries 127", "4: neck of 1 at 21,0,3 carries 6"]
}

test "a branch of an island may have a neck" {
  expect necks_in(["", "#####", "#...#", "#..####"], 4) == ["3: neck of 1 at 4,0,2 carries 5"]
}

test "a pillar may be in two necks, if it shares a load with a limb that forks" {
  expect necks_in(["#..###", "#..###", "#..#.#", "#..#.#", "####.#", "####.#"], 5)
    == ["5: neck of 4 at 0,0,0 carries 24", "5: neck of 2 at 0,0,0 carries 14"]
}

test "an island doesn't hold up the arm that joins it" {
  // The arm rests on one cell of the body, and on all five of the sword.
  figure = ["#####", "#####..#####", "....########"]
  expect necks_in(figure, 13) == []
  expect necks_in(figure, 12) == ["2: neck of 1 at 4,0,2 carries 13"]
}

test "a second neck is found after the first" {
  expect necks_in(["####", "#", "####", "####", "#", "####"], 4)
    == ["2: neck of 1 at 0,0,1 carries 5", "5: neck of 1 at 0,0,4 carries 5"]
}

test "a pillar that's far too long is reported each time it outgrows the limit" {
  expect necks_in(["#"; 12], 3) == [
    "3: neck of 1 at 0,0,0 carries 4",
    "7: neck of 1 at 0,0,4 carries 4",
    "11: neck of 1 at 0,0,8 carries 4",
  ]
}

test "a second thin spot shows once the first is mended" {
  var figure = ["#####", "#", "##", "#", "#####", "#####", "#####"]
  expect necks_in(figure, 10) == ["5: neck of 1 at 0,0,1 carries 14"]

  figure[1] = "#####"
  expect necks_in(figure, 10) == ["5: neck of 1 at 0,0,3 carries 11"]
}

test "a trunk is still watched after its last branch has been reported" {
  expect necks_in(["#####", "#...#", "###.#", "###", "###"], 3)
    == ["2: neck of 1 at 0,0,1 carries 4", "4: neck of 5 at 0,0,0 carries 17"]
}

test "a pillar that's been reported doesn't hide the ankle that it comes to help" {
  figure = ["######.#", "######.#", "..##...#", "######.####", "######.####", "######.####"]
  expect necks_in(figure + ["###########"], 12)
    == ["5: neck of 1 at 7,0,0 carries 15", "6: neck of 3 at 7,0,0 carries 46"]
}

test "a reported joint is reported again only with more than its own area of others" {
  leg = "######.##"
  figure = [leg, "..##...##", leg, leg, leg, leg, "#########", "#########"]
  expect necks_in(figure, 12) == ["5: neck of 2 at 2,0,1 carries 26"]

  wide = "######.###"
  expect necks_in([wide, "..##...###", wide, wide, wide, wide, "##########", "##########"], 12)
    == ["5: neck of 2 at 2,0,1 carries 26", "7: neck of 5 at 7,0,0 carries 64"]
}

test "a thin support adds no report to a figure that has one" {
  leg = "######.#"
  figure = [leg, "..##...#", leg, leg, leg, leg, "########", "########"]
  expect necks_in(figure, 12) == ["5: neck of 2 at 2,0,1 carries 26"]
}

test "two thin supports add up to more than half of a reported figure's joint" {
  (leg, hip) = ("######.#.##", "########.##")
  figure = [leg, "..##...#.##", leg, leg, leg, leg, hip, hip, "###########"]
  expect necks_in(figure, 12)
    == ["5: neck of 2 at 2,0,1 carries 26", "8: neck of 5 at 7,0,0 carries 75"]

  // The second joint is the ankle, and the supports' hold on the plate.
  layers = figure.map(picture => runs_in(picture))
  expect necks_among(all_events(layers, Settings { overhang: 0, max_load: 12 }))[1].joint == Shape {
    volume: 5,
    first: Cell { layer: 0, y: 0, x: 7 },
    low: Cell { layer: 0, y: 0, x: 2 },
    high: Cell { layer: 1, y: 0, x: 10 },
  }
}

test "a shared load is still watched after the last branch above it has been reported" {
  legs = ["#......####", "######.####", "######.####", "###########"]
  arms = ["#.........#", "########..#", "########..#", "########"]
  expect necks_in(legs[..] + arms, 12) == [
    "2: neck of 1 at 0,0,0 carries 13",
    "6: neck of 1 at 0,0,4 carries 17",
    "7: neck of 5 at 0,0,0 carries 64",
  ]

  // Nor does an island hide it, by joining that branch.
  with_island = ["#.........#", "########..#", "########..#//#", "########/#/#"]
  expect necks_in(legs[..] + with_island, 12).last() == "7: neck of 5 at 0,0,0 carries 67"
}

test "of two joints that give way together on one limb, the lower is reported" {
  expect necks_in(["##", "#", "##"], 2) == ["2: neck of 2 at 0,0,0 carries 5"]
}

test "a piece that's as near to two solids hangs on the earlier one" {
  expect necks_in([".#//#", "/##"], 2, overhang: 1) == ["1: neck of 1 at 1,0,0 carries 3"]
}

test "the limit may be anything from none to the most" {
  expect necks_in(["##"], 0) == ["0: neck of 2 at 0,0,0 carries 2"]
  expect necks_in(["##", "#", "####"], u64.max_value()) == []
}
