// Scenes that compare the whole server with the model, on drawn histories.
import json
import server/scenarios { power_loss, start }
import ../model { Model, Ruling, Step }
import ../protocol { GroupChange }
import ./helpers { ask, framed, land, listing, owners, refused, with_server }

with scenarios

fn command_for(change: GroupChange) -> Text {
  match change {
    :fix(group, release) => "FIX {Int(group)} {release}"
    :unfix(group) => "UNFIX {Int(group)}"
    :merge(from, into) => "MERGE {Int(from)} {Int(into)}"
    :split(group, variants) => "SPLIT {Int(group)} {variants.map(it => "{Int(it)}").join(" ")}"
  }
}

fn compare_ruling(edit expected: Model, ruling: Ruling) {
  id = expected.id_for(ruling)
  reply = ask(if ruling is :add(_, look) { "RULE {id} {look.pattern()}" } else { "UNRULE {id}" })
  match expected.obey(ruling) {
    :rule(made, moved) => expect reply.starts_with(`{"rule":` + "{made},\"moved\":{moved},")
    :removed => expect reply == ask("RULES")
    :refused(reason) => expect reply == refused(reason.name)
  }
}

fn compare_with_model(steps: [Step], power_fails_after: Int) {
  with_server(() => {
    var expected = Model {}
    for i, step in steps {
      match step {
        :report(sent) => {
          group = land(framed(json.encode(sent.report())), "app-{i}")
          expect group == expected.receive(sent)
        }
        :order(order) => {
          change = expected.change_for(order)
          reply = ask(command_for(change))
          match expected.apply(change) {
            :group(id) => expect reply.starts_with(`{"group":` + "{id},")
            :refused(reason) => expect reply == refused(reason.name)
          }
        }
        :ruling(ruling) => compare_ruling(edit expected, ruling)
      }

      if i == power_fails_after {
        power_loss()
        start([])
      }
    }

    expect owners() == expected.rules.map(it => (it.id, it.group))
    for stage in ["open", "fixed", "reopened"] {
      listed = listing("LIST {stage}").groups.sorted_by(it => it.group)
      expect listed.map(it => it.group)
        == expected.groups().filter(id => expected.bug(id).stage() == stage)
      for summary in listed {
        expect summary.reports == expected.reports_in(summary.group).size
        expect summary.fix.map(fix => model.rank_of(fix)) == expected.bug(summary.group).fix
      }
    }
  })
}

test "the server agrees with the model, across a power failure" (seed: u64) {
  set_time_limit(120s)
  compare_with_model(model.long_history(seed, 32), Int(seed % 32))
}

test "the server agrees with the model when there are rules, across a power failure" (seed: u64) {
  set_time_limit(120s)
  compare_with_model(model.ruled_history(seed, 32), Int(seed % 32))
}
