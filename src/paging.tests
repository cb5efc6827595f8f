import server/scenarios
import ./lists { parameters_of, set_up_lists }
import ./scenes { admin, with_server }

with scenarios

test "a parameter with an empty value counts as left out" {
  with_server(() => {
    for path in set_up_lists() {
      whole = admin().get(path).body
      for (name, _) in parameters_of(path) { expect admin().get("{path}?{name}=").body == whole }
    }
  })
}

test "a parameter that's sent twice is refused, so that neither value is ignored" {
  with_server(() => {
    for path in set_up_lists() {
      for (name, value) in parameters_of(path) {
        for (first, second) in [(value, value), (value, ""), ("", value)] {
          reply = admin().get("{path}?{name}={first}&{name}={second}")
          expect reply.status() == 400 and reply.text_at("field") == name
        }
      }
    }
  })
}
