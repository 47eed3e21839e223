// The routes for a team's topics.
import format
import json { Json }
import server/http { Created, Reply, Request, Response, SignedIn }
import server/verbs { Verbs }
import ./board { Board, Progress }
import ./state { database }
import ./topics { Proposal, TopicId }

pub fn add_routes(edit router: http.Router<Text>) {
  router.read("GET /teams/:team_id/topics", list)
  router.write("POST /teams/:team_id/topics", submit)
  router.read("GET /teams/:team_id/topics/:id", show)
  router.write("PUT /teams/:team_id/topics/:id", revise)
  router.write("DELETE /teams/:team_id/topics/:id", withdraw)
}

data TopicView is Json {
  id: TopicId,
  proposal: format.Flat<Proposal>,
  author: Text,
  carried: Int,
  progress: Progress,
}

fn topic_view(board: Board, id: TopicId) -> TopicView {
  topic = board.topic(id)
  TopicView {
    id,
    proposal: format.Flat(topic.proposal),
    author: topic.author,
    carried: topic.carried,
    progress: board.progress_of(id),
  }
}

data TopicList is Json { topics: List<TopicView> }

fn list(caller: SignedIn<Text>, request: Request, team_id: Str) -> TopicList {
  database.read(request, state => {
    (_, team) = state.read_team(caller, team_id)
    TopicList { topics: team.board.ranked_ids().map(id => topic_view(team.board, id)) }
  })
}

fn show(caller: SignedIn<Text>, request: Request, team_id: Str, id: TopicId) -> TopicView {
  database.read(request, state => {
    (_, team) = state.read_team(caller, team_id)
    topic_view(team.board, id)
  })
}

fn submit(caller: SignedIn<Text>, request: Request, team_id: Str, proposal: Proposal) -> Response {
  database.write(request, caller, (state, tx) => {
    state.change_team(tx, team_id, (viewer, edit team) => {
      id = team.board.submit(proposal, viewer.name, team.names(), tx.now)
      Created(topic_view(team.board, id)).respond()
    })
  })
}

fn revise(
  caller: SignedIn<Text>,
  request: Request,
  team_id: Str,
  id: TopicId,
  proposal: Proposal,
) -> Response {
  database.write(request, caller, (state, tx) => {
    state.change_team(tx, team_id, (viewer, edit team) => {
      viewer.permit_changing(team.board.topic(id))
      team.board.revise(id, proposal, team.names(), tx.now)
      http.json_of(200, topic_view(team.board, id))
    })
  })
}

fn withdraw(caller: SignedIn<Text>, request: Request, team_id: Str, id: TopicId) -> Response {
  database.write(request, caller, (state, tx) => {
    state.change_team(tx, team_id, (viewer, edit team) => {
      viewer.permit_changing(team.board.topic(id))
      team.board.withdraw(id, tx.now)
      http.empty(204)
    })
  })
}
