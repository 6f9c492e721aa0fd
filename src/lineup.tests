// Worked cases of which candidates are listed, and which are left out as echoes.
import ./plain_ranking { plain_g }
import ./ranking { ranked, ranked_batches }
import ./samples { Batch, fleet_of_batches, numbered }
import ./viewer { Viewer }

// The best and its rivals.

test "two attributes of the same machines are both listed" {
  expect ranked_batches([
    Batch { values: "a,p,-", sick: 30, healthy: 3 },
    Batch { values: "b,q,-", healthy: 300 },
  ]) == ["x=a", "y=p"]
}

test "a suspect that overlaps the best is listed just when its G is at most 10 below the best's" {
  // x=a has a G of 372.95. y=p has all of its machines, and some healthy ones too. With one of
  // those its G is 367.63, with two it's 362.66, and with three it's 358.01.
  (extra, expected) = each((1, "x=a y=p"), (2, "x=a"), (3, "x=a"), (9, "x=a"))
  suspects = ranked_batches([
    Batch { values: "a,p,-", sick: 60, healthy: 4 },
    Batch { values: "b,p,-", healthy: extra },
    Batch { values: "b,q,-", healthy: 600 - extra },
  ])

  expect suspects.join(" ") == expected
}

test "a G that's 9.97 below the best's is close enough, and one that's 10.03 below isn't" {
  (sick, expected) = each((55, "x=a y=p"), (56, "x=a"))
  suspects = ranked_batches([
    Batch { values: "a,p,-", sick, healthy: 4 },
    Batch { values: "b,p,-", healthy: 2 },
    Batch { values: "b,q,-", healthy: 598 },
  ])

  expect suspects.join(" ") == expected
}

test "a tie below the best shows only its first column, until it's the best itself" {
  set_time_limit(120s)
  batches = [
    Batch { values: "new,f1,s1", sick: 2000, healthy: 2000 },
    Batch { values: "old,f7,s7", sick: 400, healthy: 100 },
    Batch { values: "old,f1,s1", healthy: 50_000 },
  ]

  snapshot = fleet_of_batches(batches, "version,feed,switch")
  expect ranked(snapshot) == ["version=new", "feed=f7"]
  expect ["version=new", "feed=f7"].map(name => plain_g(snapshot, name).to_fixed(1))
    == ["9469.2", "2073.1"]
  expect Viewer(snapshot).after("1").entries()[..4]
    == ["Suspects", "1 feed=f7 400/100/0", "2 switch=s7 400/100/0", "Explained"]
}

// Echoes, which make no difference among alike machines.

test "a common attribute isn't ranked because a real cause's machines happen to have it" {
  expect ranked_batches([
    Batch { values: "bad,common,-", sick: 200, healthy: 50 },
    Batch { values: "fine,common,-", sick: 9, healthy: 4250 },
    Batch { values: "fine,rare,-", sick: 1, healthy: 500 },
  ]) == ["x=bad"]
}

test "a common attribute isn't ranked because most machines have both it and the cause" {
  set_time_limit(120s)
  batches = [
    Batch { values: "new,linux", sick: 8000, healthy: 72_000 },
    Batch { values: "old,linux", healthy: 1500 },
    Batch { values: "old,bsd", healthy: 18_500 },
  ]

  expect ranked(fleet_of_batches(batches, "version,os")) == ["version=new"]
}

test "an attribute isn't ranked because it overlaps a cause that's inside a broader one" {
  // Apart from y=hot's machines, those with z=warm are as sick as any others with x=new.
  expect ranked_batches([
    Batch { values: "new,hot,warm", sick: 100 },
    Batch { values: "new,cool,warm", sick: 20, healthy: 80 },
    Batch { values: "new,cool,cold", sick: 400, healthy: 1600 },
    Batch { values: "old,cool,cold", healthy: 2000 },
  ]) == ["x=new", "y=hot"]
}

test "a common attribute isn't listed after four causes for the places where it was unlucky" {
  set_time_limit(120s)
  var batches = List<Batch>()
  for (bad, linux, bsd) in [
    ("", (365, 34_545), (57, 6122)),
    ("a", (1149, 7554), (199, 1345)),
    ("b", (1043, 7665), (211, 1355)),
    ("c", (968, 7664), (200, 1379)),
    ("d", (1162, 8616), (39, 496)),
    ("ab", (542, 1604), (90, 305)),
    ("ac", (527, 1595), (94, 290)),
    ("ad", (565, 1842), (30, 96)),
    ("bc", (512, 1690), (94, 291)),
    ("bd", (530, 1837), (26, 81)),
    ("cd", (543, 1930), (36, 101)),
    ("abc", (181, 347), (36, 53)),
    ("abd", (203, 386), (13, 23)),
    ("acd", (210, 403), (11, 15)),
    ("bcd", (185, 373), (10, 24)),
    ("abcd", (57, 76), (4, 5)),
  ] {
    values = ["a", "b", "c", "d"].map(name => if bad.contains(name) { "bad" } else { "good" })
    batches.push(Batch { values: "linux,{values.join(",")}", sick: linux.0, healthy: linux.1 })
    batches.push(Batch { values: "bsd,{values.join(",")}", sick: bsd.0, healthy: bsd.1 })
  }

  expect ranked(fleet_of_batches(batches, "os,a,b,c,d")) == ["a=bad", "b=bad", "c=bad", "d=bad"]
}

// Weaker causes, which still stand out among alike machines.

test "a second cause inside a broad one is listed too" {
  suspects = ranked_batches([
    Batch { values: "new,hot,-", sick: 20 },
    Batch { values: "new,cool,-", sick: 300, healthy: 1700 },
    Batch { values: "old,cool,-", healthy: 2000 },
  ])

  expect suspects == ["x=new", "y=hot"]
}

test "a weak cause inside a broad one is still listed when a third cause divides its machines" {
  // Neither half of z=weak would beat luck alone.
  expect ranked_batches([
    Batch { values: "new,hot,weak", sick: 9, healthy: 1 },
    Batch { values: "new,cool,weak", sick: 7, healthy: 3 },
    Batch { values: "new,hot,-", sick: 500, healthy: 500 },
    Batch { values: "new,cool,-", sick: 300, healthy: 700 },
    Batch { values: "old,hot,-", sick: 200, healthy: 800 },
    Batch { values: "old,cool,-", healthy: 1000 },
  ]).has("z=weak")
}

test "a cause that doubles the rate in every version follows the bad versions" {
  set_time_limit(120s)
  var batches: List<Batch> = [
    Batch { values: "E,bad", sick: 2, healthy: 98 },
    Batch { values: "E,good", sick: 199, healthy: 19_701 },
  ]

  for version in ["A", "B", "C", "D"] {
    batches.push(Batch { values: "{version},bad", sick: 19, healthy: 81 })
    batches.push(Batch { values: "{version},good", sick: 1990, healthy: 17_910 })
  }

  expect ranked(fleet_of_batches(batches, "version,disk"))
    == ["version=A", "version=B", "version=C", "version=D", "disk=bad"]
}

// Several bad values of one attribute.

test "two bad versions follow Linux, unless Linux is as sick on the good one" {
  set_time_limit(120s)
  (sick, expected) = each((0, "os=linux version=2.0 version=2.1"), (150, "os=linux"))
  batches = [
    Batch { values: "2.0,linux", sick: 4000, healthy: 36_000 },
    Batch { values: "2.1,linux", sick: 4000, healthy: 36_000 },
    Batch { values: "1.9,linux", sick, healthy: 1500 - sick },
    Batch { values: "1.9,bsd", healthy: 18_500 },
  ]

  expect ranked(fleet_of_batches(batches, "version,os")).join(" ") == expected
}

test "four bad versions all follow Linux" {
  set_time_limit(120s)
  bad = numbered("2.", 4).map(name => Batch { values: "{name},linux", sick: 2000, healthy: 18_000 })
  good = [
    Batch { values: "1.9,linux", healthy: 2000 },
    Batch { values: "1.9,bsd", healthy: 18_000 },
  ]
  expect ranked(fleet_of_batches(bad + good, "version,os")).join(" ")
    == "os=linux version=2.0 version=2.1 version=2.2 version=2.3"
}

// Pairs.

test "a cause is paired with Linux if it's worse there, and not because of a weaker cause" {
  set_time_limit(120s)
  (sick_on_bsd, expected) = each(
    (1200, "version=new, firmware=new"),
    (800, "version=new, version=new + os=linux, firmware=new"),
  )

  batches = [
    Batch { values: "new,new,linux", sick: 2000, healthy: 2000 },
    Batch { values: "new,old,linux", sick: 3600, healthy: 8400 },
    Batch { values: "new,old,bsd", sick: sick_on_bsd, healthy: 4000 - sick_on_bsd },
    Batch { values: "old,new,linux", sick: 3200, healthy: 12_800 },
    Batch { values: "old,old,linux", healthy: 48_000 },
    Batch { values: "old,old,bsd", healthy: 16_000 },
  ]

  expect ranked(fleet_of_batches(batches, "version,firmware,os")).join(", ") == expected
}

test "a real pair isn't lost when a column that nearly agrees with its half is listed" {
  suspects = ranked(
    fleet_of_batches(
      [
        Batch { values: "failed,old,y,q", sick: 3000 },
        Batch { values: "ok,new,x,p", sick: 900, healthy: 100 },
        Batch { values: "ok,new,y,q", sick: 200, healthy: 1800 },
        Batch { values: "ok,old,x,p", sick: 600, healthy: 1400 },
        Batch { values: "ok,old,y,p", sick: 300, healthy: 200 },
        Batch { values: "ok,old,y,q", healthy: 30_000 },
      ],
      "feed,firmware,nic,driver",
    )
  )

  expect suspects[..3] == ["feed=failed", "driver=p", "firmware=new + driver=p"]
}
