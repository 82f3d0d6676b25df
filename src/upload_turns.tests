import server/scenarios { count_files_containing, set_disk_fault }
import ./scenes { new_team, send_history, send_run, upload, with_server }

test "an upload that needs a temporary file is refused on a full disk, and otherwise arrives whole"
    with scenarios {
  with_server(() => {
    web = new_team("web")
    _ = send_history(web, "m1")
    contents = "a long snapshot. ".repeat(max_unspooled_bytes / 5)

    set_disk_fault(:full)
    expect send_run(web, "b1", "m1", [("a", contents)]).status() == 507
    set_disk_fault(:ok)

    run = upload(web, "b1", "m1", [("a", contents)])
    expect web.ci.get("{run}/snapshot?name=a").body == contents
    expect count_files_containing("a long snapshot") == 1
  })
}
