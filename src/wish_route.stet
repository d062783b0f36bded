// How a wish's route gets its gearbox. The search runs between the request's transactions, since
// one that ran in a transaction would hold up its core, and would be done again each time that the
// transaction conflicted with another. search.stet has the search itself.
import error
import type_parts
import server/db { Tx }
import server/http { Input, MaybeStaff }
import server/marks
import server/repeats
import server/row_ids
import server/verbs { Caller, Outcome }
import ./access { Login, Member }
import ./design { Design }
import ./proposal { Proposal, Wish, propose }
import ./stock { Bin }

// ## Asking for a search

// A handler fails with this to leave its transaction and have a search run.
pub type SearchRequest { plan: Design, wish: Wish, bins: List<Bin> }

pub type SearchResult { search: SearchRequest, proposal: Proposal }
  claim propose(@search.plan, @search.wish, @search.bins) returns chosen and chosen == @proposal

// Returns what the last search proposed, if that was for this design and wish, and its gears are
// still in stock. Otherwise, as on a handler's first call, it fails with a SearchRequest.
// Other changes to the stock count as coming after the wish, or a busy cupboard could starve it.
pub fn reuse_or_request_search(
  searched: SearchResult?,
  plan: Design,
  wish: Wish,
  bins: [Bin],
) -> Proposal {
  claim if succeeds {
    searched is some(done)
      and propose(plan, wish, done.search.bins) returns chosen
      and chosen == result
      and result.gearbox.is_in_stock(bins)
  }

  claim if fails SearchRequest(next) { next == SearchRequest { plan, wish, bins } }

  if searched is some(done)
      and done.search.plan == plan
      and done.search.wish == wish
      and done.proposal.gearbox.can_be_taken_from(bins) {
    return done.proposal
  }

  fail SearchRequest { plan, wish, bins }
}

// Searches on a helper thread. If the wish can't be met, this fails with its refusal.
fn run_search(request: http.Request, search: SearchRequest) -> SearchResult {
  request.compute(() => {
    SearchResult { search, proposal: propose(search.plan, search.wish, search.bins) }
  })
}

// ## The route

// Like `router.change`, but if the handler fails with a SearchRequest, it's rolled back, the search
// is run, and it's called again with the result. So all of its checks are made again after the
// wait.
//
// The library's `change_after` won't do, since it does its slow work just once. If the design was
// edited or a gear ran out meanwhile, a second search would have to run in the transaction.
pub inline fn add<A: record of Input, O: row_ids.Searchable + Outcome of db.Recorded>(
  edit router: http.Router<Login>,
  route: Route<A>,
  handler: pure fn(
    Member,
    edit Tx,
    SearchResult?,
    ..A,
  ) -> O fails error.Error | SearchRequest allowing marks.InTx,
) {
  from handler

  router.writes(route.planned, call => {
    // The library's verbs call `enter`, but `writes` and `change_once` don't. It applies the limit
    // on idempotency keys, so it's outside the loop, where a wish counts just once.
    Member.enter(call.verified(), call.request)
    key = repeats.key_sent(call)
    var searched: SearchResult? = none
    loop {
      return verbs.change_once<http.Router<Login>, Member, A, O, SearchRequest>(
        call,
        key,
        :optional,
        (member, tx) => handler(member, edit tx, searched, ..call.inputs<A>()),
      ) catch SearchRequest(search) {
        searched = run_search(call.request, search)
        continue
      }
    }
  })
}

// What `router.writes` takes: a route that may write, for any student or mentor.
type Planned = http.Planned<http.Writes, MaybeStaff<Login>>

// A method and a path, which the compiler checks against the handler's inputs, A. The library's
// `verbs.Route` does the same, but keeps its Planned private, so only the library's verbs can add
// it.
pub type Route<A> { planned: read Planned }

pub Route<A: record of Input> is FromLiteral<()> {
  fn plan(pieces: [Str], _known: [type_parts.Nothing?]) -> Planned fails type_parts.Refused {
    http.plan<http.Writes, Login, MaybeStaff<Login>>(pieces[0], Member.checks, http.taken_by<A>)
  }

  fn fill(planned: Planned, .._holes: ()) -> Route<A> { Route { planned } }
}
