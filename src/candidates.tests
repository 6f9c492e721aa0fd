// Worked cases of which values and pairs beat luck.
import ./ranking { ranked, ranked_batches }
import ./samples { Batch, fleet_of_batches, numbered }
import ./viewer { Viewer }

test "what most machines have isn't ranked, though most sick ones have it too" {
  expect ranked_batches([
    Batch { values: "common,-,-", sick: 96, healthy: 855 },
    Batch { values: "rare,-,-", sick: 4, healthy: 45 },
  ]) == []
}

test "what most machines have is ranked if the others really are spared" {
  expect ranked_batches([
    Batch { values: "new,-,-", sick: 90, healthy: 810 },
    Batch { values: "old,-,-", healthy: 100 },
  ]) == ["x=new"]
}

test "a value that spares its machines isn't a suspect" {
  unpatched = numbered("v", 19).map(name => Batch { values: name, sick: 50, healthy: 450 })
  snapshot = fleet_of_batches(unpatched + [Batch { values: "patched", healthy: 500 }], "version")
  expect ranked(snapshot) == []
  expect Viewer(snapshot).after("").entries().join(" ")
    == "Suspects Nothing separates the sick from the healthy better than luck would."
}

test "silent machines neither accuse a value nor clear it" {
  expect ranked_batches([
    Batch { values: "fine,-,-", sick: 1, healthy: 500 },
    Batch { values: "dark,-,-", silent: 300 },
    Batch { values: "dying,-,-", sick: 6, silent: 900 },
  ]) == ["x=dying"]
}

test "values that only silent machines have don't make it harder to beat luck" {
  values: List<Text> = List.filled_by(200, at => "dark{at},-,-")
  dark = List.filled_by(200, at => Batch { values: values[at], silent: 1 })
  reporting = [Batch { values: "bad,-,-", sick: 2 }, Batch { values: "fine,-,-", healthy: 20 }]
  expect ranked_batches(dark + reporting) == ["x=bad"]
}

test "nothing is ranked if no machine is sick, none is healthy or none reported" {
  other = Batch { values: "b,-,-", silent: 9 }
  expect ranked_batches([Batch { values: "a,-,-", healthy: 50 }, other]) == []
  expect ranked_batches([Batch { values: "a,-,-", sick: 50 }, other]) == []
  expect ranked_batches([other]) == []
}

test "a pair comes first if only the machines with both are sick" {
  suspects = ranked_batches([
    Batch { values: "a,p,-", sick: 45, healthy: 5 },
    Batch { values: "a,q,-", healthy: 200 },
    Batch { values: "b,p,-", healthy: 200 },
    Batch { values: "b,q,-", sick: 1, healthy: 800 },
  ])

  expect suspects[0] == "x=a + y=p"
}

test "a pair is found though neither half stands out" {
  expect ranked_batches([
    Batch { values: "a,p,-", sick: 50, healthy: 50 },
    Batch { values: "a,q,-", healthy: 100 },
    Batch { values: "b,p,-", healthy: 100 },
    Batch { values: "b,q,-", sick: 50, healthy: 50 },
  ]) == ["x=a + y=p", "x=b + y=q"]
}

test "a common attribute doesn't ride along with a real cause" {
  expect ranked_batches([
    Batch { values: "bad,common,-", sick: 46, healthy: 44 },
    Batch { values: "bad,rare,-", sick: 4, healthy: 6 },
    Batch { values: "fine,common,-", healthy: 810 },
    Batch { values: "fine,rare,-", healthy: 90 },
  ]) == ["x=bad"]
}
