import server/scenarios
import ./lists { parameters_of, set_up_lists }
import ./scenes { admin, with_server }

with scenarios

test "a parameter with an empty value counts as left out" {
  with_server(() => {
    for path in set_up_lists() {
      whole = admin().get(path).body
      for (name, _) in parameters_of(path) { expect admin().get("{path}?{name}=").body == whole }
    }
  })
}

test "a parameter that's sent twice is refused, so that neither value is ignored" {
  with_server(() => {
    for path in set_up_lists() {
      for (name, value) in parameters_of(path) {
        for (first, second) in [(value, value), (value, ""), ("", value)] {
          reply = admin().get("{path}?{name}={first}&{name}={second}")
          expect reply.status() == 400 and reply.text_at("field") == name
        }
      }
    }
  })
}

test "a cursor that the server didn't give gets the first page, except in an event's history" {
  limit = each("", "1")
  with_server(() => {
    for path in set_up_lists().filter(path => not path.starts_with("/events/")) {
      first = admin().get("{path}?limit={limit}")
      expect first.int_at("items.size") > 0
      expect admin().get("{path}?limit={limit}&cursor=zzz").body == first.body
    }
  })
}
