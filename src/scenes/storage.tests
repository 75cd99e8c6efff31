// Compares the stored records with a plain map, through any order of PUTs, DELETEs and faults.
import server/scenarios { power_loss, start }
import ./client { editor, reader, with_server }

with scenarios

pub type Kind = credentials | systems | files | models | releases | incidents
pub type Name = a | b  // With only two, steps often name the same record.

// A PUT's record refers to the records that are called `target`.
type Action = put(Kind, Name, Name) | delete(Kind, Name) | lose_power
type Actions = List<Action> where it.size <= 24

// A record's fields as they're sent and shown, and the paths of the records that it refers to.
data Sent { fields: Text, refers_to: List<Text> = [] }

// In each template, $ stands for `target`. The file b is a package.
fn record_for(kind: Kind, name: Name, target: Name) -> Sent {
  signings = `"signings":[{"credential":"$","digest":"sha1"}]`
  template = match kind {
    :credentials => Sent {
      fields: `"issuer":"$","valid_from":"2020-01-01T00:00:00.000Z","expires_at":"2030-01-01T00:00:00.000Z"`,
    }
    :systems => Sent {
      fields: `"accepts":[{"issuer":"$","digest":"md5","signed_before":"2021-01-01T00:00:00.000001Z"}],"timestamp_authorities":["$"]`,
    }
    :files if name == :a => Sent {
      fields: signings + `,"contains":[]`,
      refers_to: ["/credentials/$"],
    }
    :files => Sent {
      fields: signings + `,"contains":["$"]`,
      refers_to: ["/credentials/$", "/files/$"],
    }
    :models => Sent { fields: `"name":"Laser","systems":["$"]`, refers_to: ["/systems/$"] }
    :releases => Sent {
      fields: `"package":"$","models":["$"],"systems":["$"],"released_at":"2023-01-01T00:00:00.000Z"`,
      refers_to: ["/files/$", "/models/$", "/systems/$"],
    }
    :incidents => Sent {
      fields: `"credential":"$","evidence":{"kind":"suspected_theft","since":"2022-01-01T00:00:00.000Z"},"note":"$"`,
      refers_to: ["/credentials/$"],
    }
  }

  Sent {
    fields: template.fields.replace("$", target.name),
    refers_to: template.refers_to.map(path => path.replace("$", target.name)),
  }
}

pub fn path_of(kind: Kind, name: Name) -> Text { "/{kind.name}/{name.name}" }

// The body of a record that refers just to those called "a".
pub fn body_of(kind: Kind) -> Text { "\{{record_for(kind, :a, :a).fields}}" }

// Takes one action on both the server and `recorded`, which is by path.
fn take_action(edit recorded: Map<Text, Sent>, action: Action) {
  match action {
    :put(kind, name, target) => {
      path = path_of(kind, name)
      sent = record_for(kind, name, target)
      expected = match recorded.get(path) {
        _ if not sent.refers_to.all(other => recorded.has(other)) => 422
        none => 201
        some(earlier) => if kind is :files | :incidents and earlier != sent { 409 } else { 200 }
      }

      expect editor().put(path, "\{{sent.fields}}").status() == expected
      if expected < 300 { recorded[path] = sent }
    }
    :delete(kind, name) => {
      path = path_of(kind, name)
      is_used = recorded.any((_, sent) => sent.refers_to.has(path))
      expected = if not recorded.has(path) { 404 } else if is_used { 409 } else { 204 }
      expect editor().delete(path).status() == expected
      if expected == 204 { _ = recorded.swap_remove(path) }
    }
    :lose_power => {
      power_loss()
      start([])
    }
  }
}

test "the server keeps just the records that it acknowledged, as they were sent" (
  actions: Actions,
) {
  set_time_limit(120s)
  with_server(() => {
    var recorded = Map<Text, Sent>()
    for kind in Kind.all {
      for name in Name.all { take_action(edit recorded, :put(kind, name, :a)) }
    }

    for action in actions { take_action(edit recorded, action) }
    take_action(edit recorded, :lose_power)
    for kind in Kind.all {
      for name in Name.all {
        shown = reader().get(path_of(kind, name))
        if recorded.get(path_of(kind, name)) is some(sent) {
          expect shown.body.starts_with(`{"id":"` + name.name + `",` + sent.fields)
        } else {
          expect shown.status() == 404
        }
      }
    }
  })
}

// This runs many times, each with another fault.
test "whatever fails, an acknowledged record of any kind is kept" {
  set_time_limit(120s)
  kind = each(Kind.all)
  with_server(() => {
    var recorded = Map<Text, Sent>()
    for earlier in Kind.all[..Int(kind)] { take_action(edit recorded, :put(earlier, :a, :a)) }

    reply = simulate(() => editor().put(path_of(kind, :a), body_of(kind)))
    if reply.end is :status(201) { expect reader().get(path_of(kind, :a)).status() == 200 }
    for path, _ in recorded { expect reader().get(path).status() == 200 }
  })
}
