// What's sent back for a request, whether it's a report or a command: one line of JSON.
import json { Json }
import server/listener
import ./patterns { Pattern, Wildcard }
import ./state { Rule, RuleId, Rules }

const part_size = 32 << 10

// A page can take megabytes. In a Frozen it isn't counted as the connection's, which may be allowed
// less than that once the store is full.
pub type Reply = text(Text) | page(Frozen<Text>) | rules(Rules)

pub data RuleDetails is Json { rule: Int, group: Int, error: Wildcard, calls: List<Wildcard> }

// A list of rules can take 2 MB, which is more than a request may hold once the store is full. So
// it's sent in parts.
pub fn Reply.send(self, edit connection: listener.Connection) {
  match self {
    :text(text) => connection.send("{text}\n")
    :page(line) => connection.send(line.value)
    :rules(listed) => {
      var part: Text = `{"rules":[`
      for at, id in listed.all().keys() {
        rule = listed.get(id) else panic("the rule exists")
        if at > 0 { part.add(",") }
        part.add(json.encode(describe_rule(id, rule)))
        if part.size >= part_size { connection.send(replace(edit part, "")) }
      }

      connection.send(part + "]}\n")
    }
  }
}

fn describe_rule(id: RuleId, rule: Rule) -> RuleDetails {
  Pattern { error, calls } = rule.pattern
  RuleDetails { rule: Int(id), group: Int(rule.group), error, calls }
}
