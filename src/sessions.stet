// The routes by which lanes get their answers.
import json { Json }
import server/http { Request, Response }
import server/verbs { Verbs }
import ./access { Lane }
import ./events { Event }
import ./state { database }
import ./tolerances { Name }
import ./verdict

pub fn add_routes(edit router: http.Router<Text>) {
  router.write("PUT /stores/:store/sessions/:id", submit)
}

// A trolley of 200 items takes about 600.
type Events = List<Event> where it.size <= 2_000, "can have at most 2,000 events"

// A lane sends the whole session each time, so it can repeat a request that got no reply.
data Submission is Json { events: Events }

fn submit(lane: Lane, request: Request, _id: Name, submission: Submission) -> Response {
  answer = database.read(request, state => {
    events = submission.events
    verdict.judge(events, state.policy_of(lane.store), state.catalog_for(events))
  })

  http.json_of(200, answer)
}
