import tasks
import server/scenarios { kill, start }
import server/test_db
import ./main { with_server }
import ./scenes { add_first_site, add_person, admin, open_sky, survey_json }

with main

test "an installer's survey replaces the last one, outlasts a crash and goes with its site" {
  with_server(() => {
    add_first_site()
    ian = add_person("ian", :installer)
    expect ian.get("/sites/1/survey").status() == 404
    expect ian.put("/sites/2/survey", survey_json()).status() == 404
    expect ian.put("/sites/1/survey", survey_json()).status() == 200

    second = `{"bands":["c","ka"],"horizon":[{"from":350.00,"to":10.25,"elevation":12.50}]}`
    expect ian.put("/sites/1/survey", second).body == second
    kill()
    start([])
    expect ian.get("/sites/1/survey").body == second

    expect admin().delete("/sites/1").status() == 204
    expect test_db.rows("select * from survey").is_empty()
  })
}

test "a survey with an impossible value is refused, and the last one stays" {
  with_server(() => {
    add_first_site()
    saved = admin().put("/sites/1/survey", survey_json()).body
    for body in [
      `{"bands": ["ku"]}`,
      survey_json(bands: "[]"),
      survey_json(arcs: `{"from": 90, "to": 90, "elevation": 5}`),
      survey_json(arcs: `{"from": 360, "to": 0, "elevation": 5}`),
      survey_json(arcs: `{"from": 350, "to": 370, "elevation": 5}`),
      survey_json(arcs: `{"from": 0, "to": 10, "elevation": -1}`),
      survey_json(arcs: `{"from": 0, "to": 10}`),
      survey_json(arcs: List.filled(721, open_sky).join(",")),
    ] {
      expect admin().put("/sites/1/survey", body).status() == 400
    }

    expect admin().get("/sites/1/survey").body == saved
  })
}

test "two surveys that are sent at once aren't mixed" {
  with_server(() => {
    add_first_site()
    bodies = [survey_json(), survey_json(`["c"]`, `{"from": 5, "to": 6, "elevation": 7}`)]
    replies = tasks.map_index(2, i => admin().put("/sites/1/survey", bodies[i]))
    expect replies.all(reply => reply.status() == 200)
    saved = admin().get("/sites/1/survey").body
    expect replies.any(reply => reply.body == saved)
  })
}
