// What counts against a team's quotas, which is the files that are stored for it.
import tasks
import server/attachments
import server/saved_state
import server/scenarios {
  Reply, becomes_true, power_loss, kill, start, count_files_containing, set_disk_fault, wait,
}
import ./upload_turns { files_per_batch }
import ./main as service
import ./state { store_options }
import ./scenes {
  TestTeam, admin_settings, compared, listed, new_team, report_of, send_history, send_run, upload,
  with_new_key, with_server,
}

with scenarios

const max_files = 120

// A scene only restarts a server afresh if its function has this name.
fn main() {
  files = attachments.Options {
    max_files_per_owner: max_files,
    max_bytes_per_owner: max_files * 32,
  }

  service.serve(saved_state.Options { ..store_options, files })
}

fn new_files(run: Str, count: Int, size: Size) -> List<(Text, Text)> {
  List.filled_by(count, at => ("{at}", "content {run}-{at}".pad_end(size)))
}

test "a refused upload gives back its room, even if the server is killed" {
  (size, refusal) = each((16, "too_many_files"), (36, "over_quota"))
  scenarios.run(main, settings: admin_settings, () => {
    web = new_team("web")
    _ = send_history(web, "m1")
    for run in ["a", "b"] { _ = compared(web, run, "m1", new_files(run, 36, size)) }

    expect send_run(web, "l", "m1", new_files("l", 50, size)).text_at("error") == refusal
    if each(false, true) {
      kill()
      start([])
    }

    wait(30s)
    _ = upload(web, "s", "m1", new_files("s", 20, size))
    expect scenes.prune(web, 2) == 1
    wait(30s)
    _ = upload(web, "l", "m1", new_files("l", 50, size))
    expect count_files_containing("content ") == 106
  })
}

// Contents come in groups, which don't fit in one batch.
const group_size = files_per_batch + 3

type Side = web | app
type Delay = Int where 0 <= it < 8

// There are two commits, so an upload may be the same as another, and save no run.
data Sent { side: Side, is_other_commit: Bool, groups: [Bool; 3], delay: Delay }

fn files_in(group: Int) -> List<(Text, Text)> {
  List.filled_by(group_size, at => ("{group}-{at}", "group {group}, content {at}"))
}

fn send(teams: [TestTeam], sent: Sent) -> Reply {
  wait(100ms * sent.delay)
  files = [0, 1, 2].filter(group => sent.groups[group]).flat_map(files_in)
  send_run(teams[Int(sent.side)], "b-{sent.is_other_commit}", "m1", files)
}

// Returns the groups that the team's runs have, once it's downloaded all of their snapshots.
fn kept_groups(team: TestTeam) -> Set<Int> {
  var groups = Set<Int>()
  for run in listed(team) {
    for group in 0..3 {
      if team.ci.get("{run}/snapshot?name={group}-0").status() == 404 { continue }
      groups.add(group)
      for (name, contents) in files_in(group) {
        expect team.ci.get("{run}/snapshot?name={name}").body == contents
      }
    }
  }

  groups
}

fn expect_room_for(team: TestTeam, count: Int) {
  filler = upload(team, "filler", "m1", new_files("filler", count, 0))
  expect send_run(team, "over", "m1", new_files("over", 1, 0)).text_at("error") == "too_many_files"
  _ = report_of(team, filler)
  expect team.owner.delete(filler).status() == 204
}

// What happens while a round's uploads are under way.
type Event = nothing | prune | revoke_key | forget_history | fill_disk | kill | power_loss

fn cause(event: Event, web: TestTeam) {
  match event {
    :nothing => {}
    :prune => _ = scenes.prune(web, 0)
    :revoke_key => {
      keys = web.owner.get("/teams/web/keys")
      expect web.owner.delete("/teams/web/keys/{keys.text_at("keys.0.id")}").status() == 204
    }
    :forget_history => {
      expect web.owner.delete("/teams/web/main-line").status() == 204
    }
    :fill_disk => set_disk_fault(:full, optional: true)
    :kill => kill()
    :power_loss => power_loss()
  }
}

test "once uploads have ended, only the distinct contents of a team's runs take up its room" (
  rounds: [([Sent; 4], Event, Delay); 3],
) {
  set_time_limit(3m)
  scenarios.run(main, settings: admin_settings, () => {
    var teams = [new_team("web"), new_team("app")], has_crashed = false
    for team in teams { expect send_history(team, "m1").status() == 204 }

    for (uploads, event, delay) in rounds {
      set_disk_fault(:slow(10ms), optional: true)
      (replies, _) = tasks.all(
        () => tasks.map(uploads, sent => send(teams, sent)),
        () => {
          // By then a batch has been staged, if there's that much to store.
          enough = count_files_containing("group ") + files_per_batch + 1 + 5 * delay
          _ = becomes_true(3s, () => count_files_containing("group ") >= enough)
          cause(event, teams[0])
        },
      )

      set_disk_fault(:ok)
      match event {
        :nothing | :prune => { expect replies.all(reply => reply.status() is 200 | 201) }
        :revoke_key => teams[0] = with_new_key("/teams/web", teams[0].owner, "web-ci")
        :forget_history => { expect send_history(teams[0], "m1").status() == 204 }
        :fill_disk => {}
        :kill | :power_loss => {
          start([])
          has_crashed = true
        }
      }

      wait(30s)
      kept = teams.map(team => kept_groups(team).size * group_size)
      for at, team in teams { expect_room_for(team, max_files - kept[at]) }

      // A crash can leave half-stored files on the disk, which count against no team.
      expect has_crashed or count_files_containing("group ") == kept.sum()
    }
  })
}
