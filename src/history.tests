import server/scenarios
import ./scenes { Quake, admin, correct, event_at, event_of, merge_into, report, signed_in }
import ./scenes { split_into, with_server }

with scenarios

// Reads every page, and gives each entry as its author, its action and what was then preferred.
fn story(event: Str, limit: Int = 100) -> List<Text> {
  var lines = List<Text>(), cursor = ""
  loop {
    page = json.decode<Page<EntryView>>(
      admin().get("/events/{event}/history?limit={limit}&cursor={cursor}").body
    )

    expect 1 <= page.items.size <= limit
    for item in page.items {
      action = json.parse(json.encode(item)).at("action").text()
      preferred = item.preferred.map(it => "{it.solution}/{it.revision}") else "nothing"
      lines.push("{item.by} {action}, preferring {preferred}")
    }

    cursor = page.next else return lines
  }
}

test "an identifier's history follows its solutions through merges and splits" {
  with_server(() => {
    (ci, us) = (signed_in("ci", "network"), signed_in("us", "network"))
    a = event_at(ci, "a", 0)
    b = event_at(us, "b", 100)
    _ = event_at(us, "unrelated", 200)
    _ = report(us, "a", Quake { stations: 5 })
    _ = correct(ci, "ci.a", Quake { stations: 6 })
    _ = merge_into(signed_in("ann", "analyst"), a, [b])
    _ = split_into(signed_in("bo", "analyst"), a, [["ci.a", "us.a"], ["us.b"]])

    whole: List<Text> = [
      "ci created, preferring ci.a/1",
      "us created, preferring us.b/1",
      "us joined, preferring us.a/1",
      "ci revised, preferring ci.a/2",
      "ann merged_into, preferring nothing",
      "ann absorbed, preferring ci.a/2",
      "bo split_into, preferring nothing",
      "bo split_from, preferring ci.a/2",
      "bo split_from, preferring us.b/1",
    ]

    for limit in [1, 2, 8, 9, 100] { expect story(a, limit) == whole }

    // b's solution never reached the first part.
    expect story(b) == whole[..7] + whole[8..]
    expect story(event_of("us.b")) == story(b)
    expect us.get("/events/unknown/history").status() == 404
  })
}

test "an entry says what was changed, when and why" {
  with_server(() => {
    (us, ann) = (signed_in("us", "network"), signed_in("ann", "analyst"))
    (a, b) = (event_at(us, "a", 0), event_at(us, "b", 100))
    _ = ann.post("/events/{a}/merge", "\{\"duplicates\":[\"{b}\"],\"reason\":\"a slow clock\"}")
    _ = ann.post("/events/{a}/split", `{"parts":[["us.a"],["us.b"]],"reason":"two after all"}`)

    history = us.get("/events/{a}/history")
    expect history.text_at("items.0.solution") == "us.a" and history.is_time_near("items.0.at", 0s)
    expect history.text_at("items.2.event") == b and history.text_at("items.2.survivor") == a
    expect history.text_at("items.3.duplicates.0") == b
    expect history.text_at("items.3.reason") == "a slow clock"
    expect history.text_at("items.4.parts.1") == event_of("us.b")
    expect history.text_at("items.6.source") == a
      and history.text_at("items.6.solutions.0") == "us.b"
    expect history.text_at("items.6.reason") == "two after all"
  })
}
