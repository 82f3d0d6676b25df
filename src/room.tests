// What counts against a team's quotas, which is the files that are stored for it.
import tasks
import server/attachments
import server/scenarios { kill, start, count_files_containing, set_disk_fault, wait }
import ./scenes {
  TestTeam, listed, new_team, report_of, send_history, send_run, upload, with_quotas, with_server,
}

with scenarios

// Each content has 16 bytes.
fn new_files(run: Str, count: Int) -> List<(Text, Text)> {
  List.filled_by(count, at => ("{at}", "content {run}-{at}".pad_end(16)))
}

test "a refused upload gives back its room, even if the server is killed" {
  (quotas, refusal) = each(
    (attachments.Options { max_files_per_owner: 300 }, "too_many_files"),
    (attachments.Options { max_bytes_per_owner: 300 * 16 }, "over_quota"),
  )

  with_quotas(quotas, () => {
    web = new_team("web")
    _ = send_history(web, "m1")
    for run in ["a", "b"] {
      _ = report_of(web, upload(web, run, "m1", new_files(run, 100)))
    }

    expect send_run(web, "l", "m1", new_files("l", 120)).text_at("error") == refusal
    if each(false, true) {
      kill()
      start([])
    }

    wait(30s)
    _ = upload(web, "s", "m1", new_files("s", 10))
    expect scenes.prune(web, 2) == 1
    wait(30s)
    _ = upload(web, "l", "m1", new_files("l", 120))
    expect count_files_containing("content ") == 230
  })
}

// Contents come in groups, and two groups don't fit in one batch.
const group_size = 20

type Side = web | app
type Delay = Int where 0 <= it < 8

// There are two commits, so an upload may be the same as another, and save no run.
data Sent { side: Side, is_other_commit: Bool, groups: [Bool; 3], delay: Delay }

fn files_in(group: Int) -> List<(Text, Text)> {
  List.filled_by(group_size, at => ("{group}-{at}", "group {group}, content {at}"))
}

fn send(teams: [TestTeam], sent: Sent) {
  wait(100ms * sent.delay)
  files = [0, 1, 2].filter(group => sent.groups[group]).flat_map(files_in)
  reply = send_run(teams[Int(sent.side)], "b-{sent.is_other_commit}", "m1", files)
  expect reply.status() is 200 | 201
}

// Each team has one file for each content of its runs, and no others.
fn expect_only_kept_contents(teams: [TestTeam]) {
  for group in 0..3 {
    var teams_with_it = 0
    for team in teams {
      with_it =
        listed(team).filter(run => { team.ci.get("{run}/snapshot?name={group}-0").status() != 404 })

      if not with_it.is_empty() { teams_with_it += 1 }
      for run in with_it {
        for (name, contents) in files_in(group) {
          expect team.ci.get("{run}/snapshot?name={name}").body == contents
        }
      }
    }

    expect count_files_containing("group {group},") == teams_with_it * group_size
  }
}

// What happens while a round's uploads are under way.
type Event = nothing | prune_web

test "once uploads have ended, a team stores just the distinct contents of its runs" (
  rounds: [([Sent; 4], Event, Delay); 3],
) {
  set_time_limit(3m)
  with_server(() => {
    teams = [new_team("web"), new_team("app")]
    for team in teams { _ = send_history(team, "m1") }

    for (uploads, event, delay) in rounds {
      set_disk_fault(:slow(10ms))
      _ = tasks.all(
        () => tasks.map(uploads, sent => send(teams, sent)),
        () => {
          wait(100ms * delay)
          match event {
            :nothing => {}
            :prune_web => _ = scenes.prune(teams[0], 0)
          }
        },
      )

      set_disk_fault(:ok)
      wait(30s)
      expect_only_kept_contents(teams)
    }
  })
}
