test "what's shared is left out in whole words, and only from the names that don't fit" {
  expect fit(["frontend-10.net", "frontend-11.net"], 8) == ["…10…", "…11…"]
  expect fit(["frontend-1", "frontend-12"], 10) == ["frontend-1", "…12"]
  expect fit(["zürich-café1", "zürich-cafe\u{301}2"], 8) == ["…café1", "…cafe\u{301}2"]
}

test "a name loses its middle if it's still too long, or is alone" {
  expect fit(["web-abcdefghij.net", "web-klmnopqrst.net"], 9) == ["…abc…hij…", "…klm…rst…"]
  expect fit(["prod-search-0001.example.net"], 13) == ["prod-s…le.net"]
  expect fit(["東京都千代田区大手町"], 9) == ["東京…手町"]
}

test "a name that's all shared keeps its ends" {
  expect fit(["search-frontend", "search-frontend-2"], 9) == ["sear…tend", "…-2"]
  expect fit(["search-1.example", "search-1-1.example"], 9) == ["sear…mple", "…-1…"]
}

test "a page of blocks keeps their numbers" {
  expect fit(["#1 firmware=4.2.1", "#2 feed=east-7"], 11) == ["#1 fi…4.2.1", "#2 fe…ast-7"]
}

type Width = Int where 0 <= it <= 30

test "a heading always fits, and a name that fits stays whole" (
  start: Text,
  middles: List<Text>,
  end: Text,
  width: Width,
) {
  names = middles.map(middle => "{start}{middle}{end}")
  for at, heading in fit(names, width) {
    expect tui.display_width(heading) <= width
    if tui.display_width(names[at]) <= width { expect heading == names[at] }
  }
}
