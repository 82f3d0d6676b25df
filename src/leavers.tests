// Compares who can reach a team's runs with a plain model, as people join, make keys and leave.
import server/scenarios { Reply, TestClient, kill, start }
import ./scenes {
  TestTeam, log_in, send_history, set_role, set_up_team, sign_up, upload, with_new_key, with_server,
}
import ./state { Role }

type Person = ann | bob | cy
type Side = web | api
type Step = give_role(Person, Role) | remove(Person) | make_key | restart

// The u8 picks which of the team's owners takes the step.
type Steps = [(Side, u8, Step); 20]

data ModelKey { client: TestClient, maker: Person, is_live: Bool = true }

data Model { path: Text, run: Text, roles: Map<Person, Role>, keys: List<ModelKey> }

// Everyone begins as an owner who has made a key.
fn new_model(name: Str, people: [TestClient]) -> Model {
  team = set_up_team(log_in("root"), people[0], name)
  _ = send_history(team, "m1")
  var model = Model {
    path: team.path,
    run: upload(team, "b1", "m1", [("a", "1")]),
    roles: Map.of_pairs([(Person.ann, Role.owner)]),
    keys: [ModelKey { client: team.ci, maker: :ann }],
  }

  for person in [Person.bob, :cy] {
    model.apply(people, :ann, :give_role(person, :owner))
    model.apply(people, person, :make_key)
  }

  model
}

fn Model.owners(self) -> List<Person> { Person.all.filter(person => @roles.get(person) == :owner) }

fn expect_last_owner(reply: Reply) { expect reply.text_at("error") == "last_owner" }

fn Model.apply(edit self, people: [TestClient], actor: Person, step: Step) {
  owner = people[Int(actor)]
  match step {
    :give_role(person, role) => {
      team = TestTeam { path: @path, owner, ci: owner }
      reply = set_role(team, person.name, role.name)
      if role is :reviewer and @owners() == [person] { return expect_last_owner(reply) }
      expect reply.status() == 204
      @roles[person] = role
    }
    :remove(person) => {
      reply = owner.delete("{@path}/members/{person.name}")
      if @owners() == [person] { return expect_last_owner(reply) }
      expect reply.status() == if @roles.has(person) { 204 } else { 404 }
      _ = @roles.swap_remove(person)
      for edit key in @keys {
        if key.maker == person { key.is_live = false }
      }
    }
    :make_key => @keys.push(ModelKey { client: with_new_key(@path, owner, "ci").ci, maker: actor })
    :restart => {
      kill()
      start([])
    }
  }
}

fn Model.check(self, people: [TestClient]) {
  snapshot = "{@run}/snapshot?name=a"
  for person in Person.all {
    expect people[Int(person)].get(snapshot).status() == if @roles.has(person) { 200 } else { 404 }
  }

  for key in @keys {
    expect key.client.get(snapshot).status() == if key.is_live { 200 } else { 401 }
    expect key.client.post("{@path}/main-line", "m1", :text).status()
      == if key.is_live { 204 } else { 401 }
  }
}

test "a team's runs are open to just its people, and the keys that they made since they joined" (
  steps: Steps,
) with scenarios {
  set_time_limit(2m)
  with_server(() => {
    people = Person.all.map(person => sign_up(person.name))
    var models = [new_model("web", people), new_model("api", people)]
    for (side, pick, step) in steps {
      edit model = models[Int(side)]
      owners = model.owners()
      model.apply(people, owners[pick % owners.size], step)
      model.check(people)
    }

    for model in models { model.check(people) }
  })
}
