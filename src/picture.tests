import ./samples { survey_of }

test "the map shows things, lanes and narrowest points" {
  plan = survey_of([
    "field 16 8",
    "lane-width 2",
    "place gate east 15 1 1 6",
    "place stage band 0 1 2 3",
    "place crowd main 2 1 3 3",
    "place fence wall 8 1 1 4",
    "place stall tacos 8 7 2 1",
    "place aid post 0 6 2 2",
  ])
  expect draw(plan) == """
    map 8
    |........!.......|
    |TTccc...#......G|
    |TTccc...#......G|
    |TTccc...#......G|
    |........#......G|
    |..======!======G|
    |++======!======G|
    |++......SS......|
    end

    """
}
