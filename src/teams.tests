import server/scenarios { anonymous }
import ./scenes { log_in, sign_up, with_server }

test "only an admin can create a team" with scenarios {
  with_server(() => {
    expect anonymous().put("/teams/web", "").status() == 401
    expect sign_up("ann").put("/teams/web", "").status() == 403
    expect log_in("root").put("/teams/web", "").status() == 204
    expect log_in("root").put("/teams/No%20Good", "").status() == 404
  })
}
