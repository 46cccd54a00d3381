import json
import tasks
import server/scenarios { kill, start, wait }
import ./main
import ./testing { Scene, new_scene, refusal, shop }

with scenarios

test "the history shows what each turn gained, broke and repaired" {
  main.with_server(() => {
    Scene { head, amal, bilal, project, .. } = new_scene()
    amal.begin_turn(project)
    expect refusal(bilal.post("{project}/hand-in", `{}`)) == "409 not_their_turn"
    expect amal.post("{project}/hand-in", `{"note":"On main"}`).text_at("status") == "handed_in"
    expect head.get("{project}/handovers").text_at("hand_in_note") == "On main"
    expect head.record(project, amal, [1]).text_at("status") == "open"

    // Bilal loses his connection, and never hands in.
    head.oversee_turn(project, bilal, [2, 2])
    checks = amal.get(project)
    expect checks.json_at("checks.0")
      == `{"number":1,"name":"Check 1","weight":3,"dropped":false,`
        + `"passing":false,"earned":true,"reward":null}`
    expect checks.json_at("checks.2.earned") == "false"

    head.oversee_turn(project, amal, [3, 1, 2])
    history = bilal.get("{project}/handovers")
    expect history.text_at("handovers.0.student_note") == "On main"
    expect history.json_at("handovers.1.gained") == "[2]"
    expect history.json_at("handovers.1.broken") == "[1]"
    expect history.json_at("handovers.2.gained") == "[3]"
    expect history.json_at("handovers.2.repaired") == "[1]"
    expect bilal.get(project).text_at("status") == "complete"
    expect refusal(bilal.add_claim(project)) == "409 not_open"
  })
}

test "a hand-in with no note keeps that turn's earlier note, and any other note replaces it" {
  main.with_server(() => {
    Scene { head, amal, project, .. } = new_scene()
    turns: List<(List<Text>, Text)> = [
      ([`{"note":"branch x"}`, `{}`, `{"note":""}`], "branch x"),
      ([`{}`], ""),
      ([`{"note":"branch y"}`, `{"note":"branch z"}`], "branch z"),
    ]

    for turn, (bodies, note) in turns {
      amal.begin_turn(project)
      for body in bodies { expect amal.post("{project}/hand-in", body).status() == 200 }
      expect head.get("{project}/handovers").text_at("hand_in_note") == note
      expect head.record(project, amal, [1], number: turn + 1).status() == 200
      expect head.get("{project}/handovers").text_at("handovers.{turn}.student_note") == note
    }
  })
}

test "a student who loses a skill finishes their turn and is paid, and a space counts as a note" {
  main.with_server(() => {
    Scene { head, amal, project, .. } = new_scene([1, 1])
    amal.begin_turn(project)
    expect head.set_skills(amal, "[]").status() == 200
    for body in [`{"note":"branch x"}`, `{"note":" "}`] {
      expect amal.post("{project}/hand-in", body).status() == 200
    }

    expect head.record(project, amal, [1]).status() == 200
    expect head.get("{project}/handovers").text_at("handovers.0.student_note") == " "
    expect refusal(amal.add_claim(project)) == "403 not_qualified"
    expect head.accept(project, [1]).status() == 200 and amal.get("/me").int_at("earned") == 1000
  })
}

test "a handover has to name the current worker, and real checks" {
  main.with_server(() => {
    Scene { head, amal, bilal, project, .. } = new_scene()
    expect refusal(head.record(project, amal, [1])) == "409 not_their_turn"
    amal.begin_turn(project)
    expect refusal(head.record(project, bilal, [1])) == "409 not_their_turn"
    for bad in [0, 4, -1] { expect head.record(project, amal, [1, bad]).status() == 400 }
    expect head.get("{project}/handovers").int_at("handovers.size") == 0
  })
}

test "a handover that's retried two days later doesn't end the student's next turn" {
  main.with_server(() => {
    Scene { head, amal, project, .. } = new_scene()
    recording = head.with_key("k")
    amal.begin_turn(project)
    expect recording.record(project, amal, [1]).status() == 200
    amal.begin_turn(project)
    wait(48h)
    expect recording.record(project, amal, [1]).status() == 200
    expect head.get(project).text_at("status") == "in_progress"
    expect head.get("{project}/handovers").int_at("handovers.size") == 1
  })
}

test "a handover that arrives again without its key doesn't end the student's next turn" {
  main.with_server(() => {
    Scene { head, amal, project, .. } = new_scene([1, 1])
    amal.begin_turn(project)
    expect head.record(project, amal, [1]).status() == 200
    amal.begin_turn(project)
    expect refusal(head.record(project, amal, [1])) == "409 number_needed"
    for number in [1, 3] {
      expect refusal(head.record(project, amal, [1], number)) == "409 wrong_number"
    }

    expect head.get(project).text_at("status") == "in_progress"
    expect head.record(project, amal, [1, 2], number: 2).text_at("status") == "complete"
  })
}

test "a number is tested on a first turn too, and only after the other refusals" {
  main.with_server(() => {
    Scene { head, amal, bilal, project, .. } = new_scene()
    amal.begin_turn(project)
    for number in [0, 2, -1, Int.max_value()] {
      expect refusal(head.record(project, amal, [1], number)) == "409 wrong_number"
    }

    expect head.record(project, amal, [1], number: 1).status() == 200
    expect refusal(head.record(project, amal, [1])) == "409 not_their_turn"
    amal.begin_turn(project)
    for number in [none, some(1)] {
      expect refusal(head.record(project, bilal, [1], number)) == "409 not_their_turn"
      expect refusal(head.record(project, amal, [4], number)) == "400 unknown_check"
    }

    // A retry under its key gets the first reply, though its number is no longer the next.
    for _ in 0..2 {
      expect head.with_key("k").record(project, amal, [1], number: 2).status() == 200
    }

    expect head.get("{project}/handovers").int_at("handovers.size") == 2
  })
}

test "nobody judges a project that they worked on, even once they're a mentor" {
  main.with_server(() => {
    Scene { head, amal, bilal, project, .. } = new_scene()
    amal.begin_turn(project)
    expect amal.record(project, amal, [1]).status() == 403
    _ = head.set_role(amal, "mentor")
    expect refusal(amal.record(project, amal, [1])) == "403 own_work"
    _ = head.record(project, amal, [1])
    bilal.begin_turn(project)
    expect refusal(amal.record(project, bilal, [1])) == "403 own_work"
  })
}

test "only those who worked on a project see its history, and they keep that right" {
  main.with_server(() => {
    Scene { head, amal, bilal, project, .. } = new_scene()
    head.oversee_turn(project, amal, [1])
    _ = head.set_skills(amal, "[]")
    expect amal.get("{project}/handovers").status() == 200
    expect refusal(amal.add_claim(project)) == "403 not_qualified"
    expect bilal.get("{project}/handovers").status() == 403
  })
}

test "when two mentors record the same turn at once, only one of them does" {
  main.with_server(() => {
    Scene { head, amal, project, .. } = new_scene()
    maha = head.enroll("maha")
    _ = head.set_role(maha, "mentor")
    amal.begin_turn(project)
    mentors = [head, maha]
    statuses = simulate(only: [], () => {
      tasks.map_index(2, i => mentors[i].record(project, amal, [1]).status())
    })

    expect statuses.sorted() == [200, 409]
    expect head.get("{project}/handovers").int_at("handovers.size") == 1
  })
}

test "the latest handover can be corrected until the next turn begins" {
  main.with_server(() => {
    Scene { head, amal, bilal, project, .. } = new_scene()
    head.oversee_turn(project, amal, [1, 2, 3])
    expect amal.correct(project, 1, [1]).status() == 403
    for missing in [0, 2] { expect head.correct(project, missing, [1]).status() == 404 }
    expect head.correct(project, 1, [1, 2]).text_at("status") == "open"
    _ = bilal.add_claim(project)
    expect head.correct(project, 1, [1]).int_at("claims") == 1
    history = amal.get("{project}/handovers")
    expect history.json_at("handovers.0.passing") == "[1]"
    expect history.json_at("handovers.0.corrected_from") == "[1,2,3]"

    wait(6s)
    expect refusal(head.correct(project, 1, [])) == "409 final"
    _ = head.record(project, bilal, [1, 2])
    expect refusal(head.correct(project, 1, [])) == "409 final"
    _ = head.accept(project, [1, 2])
    expect refusal(head.correct(project, 2, [])) == "409 ended"
    expect bilal.get("/me").int_at("earned") == 400
  })
}

test "a correction that completes a project ends its claims, and undoing it doesn't restore them" {
  main.with_server(() => {
    Scene { head, amal, dana, project, .. } = new_scene([1, 1])
    head.oversee_turn(project, amal, [1])
    expect dana.add_claim(project).status() == 200
    completed = head.correct(project, 1, [1, 2])
    expect completed.text_at("status") == "complete" and completed.int_at("claims") == 0
    undone = head.correct(project, 1, [1])
    expect undone.text_at("status") == "open" and undone.int_at("claims") == 0
    expect undone.json_at("claims_close_at") == "null"

    wait(6s)
    shown = head.get(project)
    expect shown.text_at("status") == "open" and shown.json_at("worker") == "null"
    expect head.get("{project}/handovers").json_at("handovers.0.corrected_from") == "[1]"
  })
}

test "a handover names the mentor who recorded it, or else who last corrected it" {
  main.with_server(() => {
    Scene { head, amal, project, .. } = new_scene()
    maha = head.enroll("maha")
    _ = head.set_role(maha, "mentor")
    amal.begin_turn(project)
    _ = amal.post("{project}/hand-in", `{"note":"On main"}`)
    body = json.object().put("student", amal.id).put("passing", [1, 2]).put("note", "Ran them")
    _ = maha.post("{project}/handovers", body.finish())
    recorded = amal.get("{project}/handovers")
    expect recorded.text_at("handovers.0.mentor.name") == "maha"
    expect recorded.text_at("handovers.0.mentor_note") == "Ran them"

    _ = head.client.put("{project}/handovers/1", `{"passing":[1],"note":"Cart fails"}`)
    corrected = amal.get("{project}/handovers")
    expect corrected.text_at("handovers.0.mentor.name") == "head"
    expect corrected.text_at("handovers.0.mentor_note") == "Cart fails"
    expect corrected.text_at("handovers.0.student_note") == "On main"
  })
}

test "finished work that's sent back still pays the student who finished it" {
  main.with_server(() => {
    Scene { head, amal, bilal, dana, project } = new_scene([1, 1])
    head.oversee_turn(project, amal, [1, 2])
    finished = amal.get("{project}/handovers").json_at("handovers")
    reopened = head.post("{project}/reopening", `{"failing":[2,2],"note":"Fails for the client"}`)
    expect reopened.status() == 200 and reopened.text_at("status") == "open"
    shown = amal.get(project)
    expect shown.json_at("checks.0.passing") == "true"
    expect shown.json_at("checks.1.passing") == "false"
    expect shown.json_at("checks.1.earned") == "true"
    expect refusal(head.correct(project, 1, [1])) == "409 final"
    expect amal.get("{project}/handovers").json_at("handovers") == finished

    head.oversee_turn(project, bilal, [1])
    head.oversee_turn(project, dana, [1, 2])
    history = amal.get("{project}/handovers")
    expect history.json_at("handovers.1.broken") == "[]"
    expect history.json_at("handovers.2.repaired") == "[2]"
    expect history.json_at("handovers.2.gained") == "[]"
    expect history.int_at("reopenings.size") == 1 and history.int_at("reopenings.0.after") == 1
    expect history.json_at("reopenings.0.failing") == "[2]"
    expect history.text_at("reopenings.0.mentor.name") == "head"
    expect history.text_at("reopenings.0.mentor_note") == "Fails for the client"
    expect history.is_time_near("reopenings.0.at", -12s)

    expect head.accept(project, [1, 2]).status() == 200
    expect head.amounts(project) == [1000, 0, 0]
    expect refusal(head.reopen(project, [1])) == "409 not_complete"
  })
}

test "a reopening takes a complete project, some of its checks and an impartial mentor" {
  main.with_server(() => {
    Scene { head, amal, project, .. } = new_scene([1, 1])
    expect refusal(head.reopen(project, [1])) == "409 not_complete"
    amal.begin_turn(project)
    expect refusal(head.reopen(project, [1])) == "409 not_complete"
    expect head.record(project, amal, [1, 2]).status() == 200
    expect refusal(head.reopen(project, [])) == "400 nothing_fails"
    for bad in [3, 0] {
      expect refusal(head.reopen(project, [bad])) == "400 unknown_check"
    }

    expect amal.reopen(project, [1]).status() == 403
    _ = head.set_role(amal, "mentor")
    expect refusal(amal.reopen(project, [1])) == "403 own_work"
    expect head.reopen(project, [1]).status() == 200
    expect refusal(head.reopen(project, [1])) == "409 not_complete"

    kill()
    start([])
    shown = head.get(project)
    expect shown.text_at("status") == "open" and shown.json_at("checks.0.passing") == "false"
    expect head.accept(project, [1, 2]).status() == 200
  })
}

test "a project can be reopened each time that it's complete, and then canceled" {
  main.with_server(() => {
    Scene { head, amal, project, .. } = new_scene([1, 1])
    for check in [1, 2] {
      head.oversee_turn(project, amal, [1, 2])
      expect head.reopen(project, [check], number: check).status() == 200
    }

    history = amal.get("{project}/handovers")
    expect history.json_at("handovers.1.repaired") == "[1]"
    expect [0, 1].map(i => history.int_at("reopenings.{i}.after")) == [1, 2]
    expect head.post("{project}/cancellation", `{}`).text_at("status") == "canceled"
    expect refusal(head.reopen(project, [1])) == "409 not_complete"
  })
}

test "a reopening that arrives again without its key doesn't send finished work back" {
  main.with_server(() => {
    Scene { head, amal, bilal, project, .. } = new_scene([1, 1])
    head.oversee_turn(project, amal, [1, 2])
    expect head.reopen(project, [2]).status() == 200
    head.oversee_turn(project, bilal, [1, 2])

    kill()
    start([])
    expect refusal(head.reopen(project, [2])) == "409 number_needed"
    for number in [1, 3] {
      expect refusal(head.reopen(project, [2], number)) == "409 wrong_number"
    }

    expect head.get(project).text_at("status") == "complete"
    expect head.correct(project, 2, [1, 2]).status() == 200

    expect head.reopen(project, [2], number: 2).status() == 200
    history = head.get("{project}/handovers")
    expect [0, 1].map(i => history.int_at("reopenings.{i}.number")) == [1, 2]
  })
}

test "a reopening's number is tested on the first one too, and only after the other refusals" {
  main.with_server(() => {
    Scene { head, amal, project, .. } = new_scene([1, 1, 1])
    head.oversee_turn(project, amal, [1, 2])
    expect head.drop_check(project, 3).status() == 200
    for number in [0, 2, -1, Int.max_value()] {
      expect refusal(head.reopen(project, [2], number)) == "409 wrong_number"
    }

    expect head.with_key("k").reopen(project, [2], number: 1).status() == 200
    expect refusal(head.reopen(project, [2])) == "409 not_complete"
    head.oversee_turn(project, amal, [1, 2])
    for number in [none, some(1)] {
      expect amal.reopen(project, [2], number).status() == 403
      expect refusal(head.reopen(project, [], number)) == "400 nothing_fails"
      expect refusal(head.reopen(project, [4], number)) == "400 unknown_check"
      expect refusal(head.reopen(project, [3], number)) == "400 dropped_check"
    }

    // A retry under its key gets the first reply, though its number is no longer the next.
    expect head.with_key("k").reopen(project, [2], number: 1).text_at("status") == "open"
    expect head.get(project).text_at("status") == "complete"
  })
}

test "of two reopenings and a correction that arrive together, only one is done" {
  main.with_server(() => {
    Scene { head, amal, project, .. } = new_scene([1, 1])
    head.oversee_turn(project, amal, [1, 2])
    statuses = simulate(only: [], () => {
      tasks.map_index(3, i => {
        reply = if i == 0 { head.correct(project, 1, [1]) } else { head.reopen(project, [i]) }
        reply.status()
      })
    })

    expect statuses.sorted() == [200, 409, 409]
  })
}
