// The routes for a team's topics.
import format
import json { Json }
import server/http { Created, Reply, Request, Response, SignedIn }
import server/verbs { Verbs }
import ./board { Board, Progress }
import ./state { database }
import ./topics { Proposal, TopicId }

pub fn add_routes(edit router: http.Router<Text>) {
  router.read("GET /teams/:team/topics", list)
  router.write("POST /teams/:team/topics", submit)
  router.read("GET /teams/:team/topics/:id", show)
  router.write("PUT /teams/:team/topics/:id", revise)
  router.write("DELETE /teams/:team/topics/:id", withdraw)
}

data TopicView is Json {
  id: TopicId,
  proposal: format.Flat<Proposal>,
  author: Text,
  carried: Int,
  progress: Progress,
}

fn topic_view(board: Board, id: TopicId) -> TopicView {
  topic = board.topic(id)
  TopicView {
    id,
    proposal: format.Flat(topic.proposal),
    author: topic.author,
    carried: topic.carried,
    progress: board.progress_of(id),
  }
}

data TopicList is Json { topics: List<TopicView> }

fn list(caller: SignedIn<Text>, request: Request, team: Str) -> TopicList {
  database.read(request, state => {
    (_, found) = state.read_team(caller, team)
    TopicList { topics: found.board.ranked_ids().map(id => topic_view(found.board, id)) }
  })
}

fn show(caller: SignedIn<Text>, request: Request, team: Str, id: TopicId) -> TopicView {
  database.read(request, state => {
    (_, found) = state.read_team(caller, team)
    topic_view(found.board, id)
  })
}

fn submit(caller: SignedIn<Text>, request: Request, team: Str, proposal: Proposal) -> Response {
  database.write(request, caller, (state, tx) => {
    state.change_team(tx, team, (viewer, edit found) => {
      id = found.board.submit(proposal, viewer.name, found.names(), tx.now)
      Created(topic_view(found.board, id)).respond()
    })
  })
}

fn revise(
  caller: SignedIn<Text>,
  request: Request,
  team: Str,
  id: TopicId,
  proposal: Proposal,
) -> Response {
  database.write(request, caller, (state, tx) => {
    state.change_team(tx, team, (viewer, edit found) => {
      viewer.permit_changing(found.board.topic(id))
      found.board.revise(id, proposal, found.names(), tx.now)
      http.json_of(200, topic_view(found.board, id))
    })
  })
}

fn withdraw(caller: SignedIn<Text>, request: Request, team: Str, id: TopicId) -> Response {
  database.write(request, caller, (state, tx) => {
    state.change_team(tx, team, (viewer, edit found) => {
      viewer.permit_changing(found.board.topic(id))
      found.board.withdraw(id, tx.now)
      http.empty(204)
    })
  })
}
