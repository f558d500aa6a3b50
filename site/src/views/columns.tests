import test_tabs { css, open_tab }

with test_tabs

test "the first day's rows say what the lists do" {
  tab = open_tab("/")
  expect tab.texts(css(".heads + .block .day")) == ["1 Dec"]
  expect tab.texts(css(".heads + .block [data-side=dam] .clock"))
    == ["05:50", "11:00", "11:15", "11:35", "21:30"]
  expect tab.texts(css(".heads + .block [data-side=river] .change"))
    == ["+41.0", "+53.0", "+18.0", "−40.0"]
  expect (tab.count(css("[data-side=dam]")), tab.count(css("[data-side=river]"))) == (32, 25)
}

test "a line runs from the middle of its operation down to the middle of its river change" {
  tab = open_tab("/")
  line = tab.bounding_box(css(".heads + .block .tie:first-child .ink"))
  operation = tab.bounding_box(css(".heads + .block label:nth-of-type(1)"))
  change = tab.bounding_box(css(".heads + .block label:nth-of-type(2)"))
  expect is_near(line.x, operation.x + operation.width)
  expect is_near(line.y, operation.y + operation.height / 2.0)
  expect is_near(line.x + line.width, change.x)
  expect is_near(line.y + line.height, change.y + change.height / 2.0)
}

// A line's own thickness is allowed for.
fn is_near(a: F64, b: F64) -> Bool { (a - b).abs() <= 2.0 }

test "three narrow strands from the dam meet at a knot, and one wide one goes on to the river" {
  tab = open_tab("/")
  tab.click("Proposed C2–C4 → G2")
  strands = [1, 2, 3, 4].map(place => {
    strand = css(".picked .water line:nth-child({place})")
    ["x1", "y1", "y2", "stroke-width"].map(name => tab.attribute(strand, name) else "").join(" ")
  })

  expect strands == ["0 98 172 7", "0 128 172 7", "0 158 172 6", "100 186 172 12"]
  expect tab.attribute("Proposed C2–C4 → G2", "style") == "top: 172px;"
}
