// The recommended cutoff, and the warning about a revocation that comes too late.
import json
import tasks
import server/scenarios { Reply }
import ./client {
  CredentialBody, editor, expect_created, get_impact, get_recommendation, get_timeline,
  other_editor, put_credential, put_incident, put_revocation, reader, start_of, theft, unauthorized,
  with_server,
}

with scenarios

// ## Recommendations

test "the recommended cutoff follows the incidents" {
  with_server(() => {
    expect get_recommendation("old").status() == 404
    expect_created(put_credential("old"))
    expect get_recommendation("old").body
      == `{"cutoff":"2090-01-01T00:00:00.000Z","basis":"expiry","revocation_misses":[]}`

    expect_created(put_incident("malware", unauthorized("old", "2025-06-01")))
    expect get_recommendation("old").body
      == `{"cutoff":"2025-06-01T00:00:00.000Z","basis":"incident","incident":"malware","revocation_misses":[]}`
  })
}

test "of two incidents that tie, the first id is the basis, unless a revocation ties too" {
  with_server(() => {
    expect_created(put_credential("t"))
    for id in ["t-b", "t-a"] { expect_created(put_incident(id, theft("t", "2024-03-01"))) }
    a_day_late = "cutoff=2024-03-02&at=2027-01-01"
    expect get_recommendation("t").body
      == `{"cutoff":"2024-03-01T00:00:00.000Z","basis":"incident","incident":"t-a","revocation_misses":[]}`
    expect get_impact("t", a_day_late).json_at("incidents_not_covered") == `["t-a","t-b"]`

    expect_created(put_revocation("t", "2024-03-01"))
    expect get_recommendation("t").body
      == `{"cutoff":"2024-03-01T00:00:00.000Z","basis":"revocation","revocation_misses":[]}`
    expect get_impact("t", a_day_late).json_at("incidents_not_covered") == "[]"
  })
}

// This runs many times, each with another fault: a crash, a power loss, a full disk or a failed
// sync.
test "whatever fails, the recommended cutoff covers every incident that was acknowledged" {
  with_server(() => {
    expect_created(put_credential("old"))
    days = ["2025-03-01", "2025-01-01", "2025-02-01"]
    sent =
      simulate(() => tasks.map_index(3, i => put_incident("{i}", unauthorized("old", days[i]))))

    cutoff = get_recommendation("old").text_at("cutoff")
    for i, reply in sent {
      if reply.end is :status(201) { expect cutoff <= "{days[i]}T00:00:00.000Z" }
    }
  })
}

// ## Revocations that come too late

test "a revocation that's too late is recorded, with a warning" {
  with_server(() => {
    for (id, since) in [("old", "2024-01-01"), ("x", "2024-06-01"), ("y", "2024-09-01")] {
      expect_created(put_credential(id))
      expect_created(put_incident("{id}-theft", theft(id, since)))
    }

    expect get_recommendation("x").json_at("revocation_misses") == "[]"
    late = put_revocation("x", "2026-01-01")
    expect late.status() == 201 and late.text_at("revoked_from") == "2026-01-01T00:00:00.000Z"
    expect late.json_at("revocation_misses") == `["x-theft"]`
    expect get_recommendation("x").json_at("revocation_misses") == `["x-theft"]`
    expect get_recommendation("x").text_at("cutoff") == "2024-06-01T00:00:00.000Z"

    in_time = put_revocation("x", "2024-06-01")
    expect in_time.status() == 200 and in_time.json_at("revocation_misses") == "[]"

    expect_created(put_incident("x-earlier", theft("x", "2024-02-01")))
    expect get_recommendation("x").json_at("revocation_misses") == `["x-earlier"]`
    expect get_timeline("x").json_at("recommended.revocation_misses") == `["x-earlier"]`
    expect get_impact("y").json_at("other_cutoffs.1")
      == `{"credential":"x","cutoff":"2024-02-01T00:00:00.000Z"}`
    expect not reader().get("/credentials/x").contains("revocation_misses")
  })
}

test "when a revocation and an earlier theft are recorded at once, the theft is named" {
  with_server(() => {
    expect_created(put_credential("old"))
    replies = simulate(only: [], () => tasks.map_index(2, i => {
      if i == 0 { return put_revocation("old", "2026-01-01") }
      other_editor().put("/incidents/malware", unauthorized("old", "2024-01-01"))
    }))

    expect replies.all(reply => reply.status() == 201)
    expect get_recommendation("old").json_at("revocation_misses") == `["malware"]`
  })
}

// The last two are after the test's clock, and the last is after the credential's expiry.
const event_days: List<Text> = [
  "2019-01-01", "2024-01-01", "2024-01-02", "2028-01-01", "2031-01-01",
]

type Name = a | b
type EventDay = Int where 0 <= it <= 4
type Event = revocation(EventDay) | retraction | theft(Name, EventDay) | malware(Name, EventDay?)
type Events = List<Event> where it.size <= 8

test "in any order of revocations and incidents, the warning has just those that are missed" (
  events: Events,
) {
  set_time_limit(120s)
  with_server(() => {
    until_2030 = CredentialBody { expires_at: start_of("2030-01-01") }
    for name in Name.all { expect_created(put_credential(name.name, until_2030)) }

    // The days from which "a" is revoked, and from which someone else had its key, by incident.
    var revoked: Text? = none, exposed = Map<Text, Text>()
    today = "2027-03-01"
    for at, event in events {
      id = "i{11 - at}"  // These don't sort in the order that they're recorded.
      var replies = List<Reply>()
      match event {
        :revocation(day) => if event_days[day] <= (revoked else "9999") {
          revoked = event_days[day]
          replies.push(put_revocation("a", event_days[day]))
        }
        :retraction => {
          revoked = none
          _ = editor().delete("/credentials/a/revocation")
        }
        :theft(name, day) => {
          expect_created(put_incident(id, theft(name.name, event_days[day])))
          if name == :a { exposed[id] = min(event_days[day], today) }
        }
        :malware(name, day) => {
          stamped = day.map(number => event_days[number])
          expect_created(put_incident(id, unauthorized(name.name, stamped)))
          if name == :a { exposed[id] = min(stamped else today, today) }
        }
      }

      missed = json.encode(exposed.keys().filter(key => exposed[key] < (revoked else "")).sorted())
      replies.push(get_recommendation("a"))
      for reply in replies { expect reply.json_at("revocation_misses") == missed }
      expect get_timeline("a").json_at("recommended.revocation_misses") == missed
    }
  })
}
