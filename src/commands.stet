// Carries out a developer's command, and returns the reply.
import cores
import json
import server/rules
import ./access { Developer }
import ./patterns
import ./protocol { Command, GroupChange }
import ./queries
import ./rejection { Rejection }
import ./replies { Reply }
import ./room
import ./state { database, GroupId, State }

pub fn run(developer: Developer, command: Command) -> Reply {
  match command {
    :list(stage, cursor) => answer(state => json.encode(queries.list(state, stage, cursor)))
    :show(group, cursor) => answer(state => json.encode(queries.show(state, group, cursor)))
    :preview(source) => {
      pattern = patterns.parse(source)

      // This reads every variant, so other requests are served meanwhile.
      answer(state => {
        json.encode(
          cores.compute(() => queries.preview(state, pattern)) else fail Rejection.try_later
        )
      })
    }
    :list_rules => :rules(copy database.state().group_rules)
    :add_rule(group, source) => {
      pattern = patterns.parse(source)
      made = database.change(rules.no_caller(), (state, _) => {
        (rule, moved) = state.add_rule(group, pattern)
        queries.NewRule { rule: Int(rule), moved, summary: queries.summary_of(state, group) }
      })

      Log.line("{developer.name} made rule {made.rule} for group {made.summary.group}")
      :text(json.encode(made))
    }
    :remove_rule(rule) => {
      left = database.change(rules.no_caller(), (state, _) => {
        state.remove_rule(rule)
        copy state.group_rules
      })

      Log.line("{developer.name} removed rule {Int(rule)}")
      :rules(left)
    }
    :change_group(change) => {
      summary = database.change(rules.no_caller(), (state, tx) => {
        // A flood of new crashes mustn't stop developers from marking the known ones.
        if change is :fix(_, _) { tx.allow_when_full() }
        group = apply(edit state, change)
        queries.summary_of(state, group)
      })

      Log.line("{developer.name} ran {change.name} on group {summary.group}")
      :text(json.encode(summary))
    }
  }
}

fn answer(query: concurrent fn(State) -> Text fails Rejection) -> Reply {
  :page(room.attempt(() => Frozen.of(query(database.state()) + "\n")) else fail Rejection.try_later)
}

// Returns the group to show in the reply.
fn apply(edit state: State, change: GroupChange) -> GroupId {
  match change {
    :fix(group, release) => {
      state.mark_fixed(group, release)
      group
    }
    :unfix(group) => {
      state.mark_open(group)
      group
    }
    :merge(from, into) => {
      state.merge(from, into)
      into
    }
    :split(group, variants) => state.split(group, variants)
  }
}
