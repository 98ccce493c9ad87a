// Which runs of hops are open in the ladder. That's never saved.
import ./desk
import ./my_servers
import ./rules/runs { Folds, Run, find_runs }

var opened: List<Int> = []
live runs = find_runs(desk.journey)
pub live folds = Folds { runs: @runs, opened: @opened }

task close_all {
  restart on desk.pasted, my_servers.entries

  @opened = []
}

pub fn open(run: Run) {
  if not @opened.has(run.first) { @opened.push(run.first) }
}

pub fn close(run: Run) { @opened.retain(first => first != run.first) }
