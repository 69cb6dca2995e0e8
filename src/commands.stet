// Carries out a developer's command, and returns the reply.
import json
import ./access { Developer }
import ./protocol { Command }
import ./queries
import ./state { database }

pub fn run(_developer: Developer, command: Command) -> Text {
  match command {
    :list(cursor) => json.encode(queries.list(database.state(), cursor))
    :show(group, cursor) => json.encode(queries.show(database.state(), group, cursor))
  }
}
