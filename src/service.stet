// The client for the offer service, whose API is in SERVICE.md.
import error
import json { Json }
import system
import web
import ./ledger { Offer, OfferId, Status }

pub type Service { api: web.Client }

pub fn from_env() -> Service {
  api = web.from_env(url: "OFFER_SERVICE_URL", bearer: "OFFER_SERVICE_TOKEN")
  retry = web.Retry { max_attempts: 3, keep_last_response: true }
  Service { api: web.Client { ..api, retry } }
}

type WireStatus = open | accepted | declined | withdrawn | released

data WireOffer is Json {
  division: Text,
  graduate: Text,
  round: u32,
  status: WireStatus,
  expires_at: Moment,
}

data WireListing is Json { now: Moment, offers: List<WireOffer> }
data NewOffer is Json { division: Text, graduate: Text, round: Int, reply_days: Int }
data Withdrawal is Json { division: Text, graduate: Text, round: Int }

fn WireOffer.id(self) -> OfferId { OfferId { division: @division, graduate: @graduate } }

fn WireOffer.offer(self) -> Offer {
  status: Status = match @status {
    :open => :open(@expires_at)
    :accepted => :accepted
    :declined => :declined
    :withdrawn => :withdrawn
    :released => :released
  }

  Offer { round: @round, status }
}

// `now` is by the service's clock, which set the deadlines.
pub data Listing { now: Moment, offers: Map<OfferId, Offer> }

pub fn Service.list(self) -> Listing { @get_offers() }

// Returns the service's time, or none if it isn't responding. This doesn't call `list`, which the
// claims take to be a run's one reading of the replies.
pub fn Service.read_time(self) -> Moment? {
  listing = @get_offers() catch _ { return none }
  listing.now
}

fn Service.get_offers(self) -> Listing {
  call = web.Request { max_body: system.no_limit }
  listing = @api.request("/offers", call).parse_json<WireListing>()
  offers = Map.of(listing.offers, wire => (wire.id(), wire.offer()))
  if offers.size != listing.offers.size { fail error.other("the service listed an offer twice") }
  Listing { now: listing.now, offers }
}

// Sends an offer, unless the service has it already, and returns its status.
pub fn Service.send(self, id: OfferId, round: Int, reply_days: Int) -> Status {
  offer = NewOffer { division: id.division, graduate: id.graduate, round, reply_days }
  @post("/offers", json.encode(offer), id)
}

// Withdraws an offer if it's still open or hasn't arrived, and returns its status, which shows any
// reply that got there first.
pub fn Service.withdraw(self, id: OfferId, round: Int) -> Status {
  claim if succeeds { result is :accepted | :declined | :withdrawn | :released }

  withdrawal = Withdrawal { division: id.division, graduate: id.graduate, round }
  status = @post("/withdrawals", json.encode(withdrawal), id)
  if status is :open(_) { fail error.other("the service left it open") }
  status
}

// Frees an accepted place, and returns the offer's status.
pub fn Service.release(self, id: OfferId) -> Status {
  claim if succeeds { result is not :accepted }

  status = @post("/releases", json.encode(id), id)
  if status is :accepted { fail error.other("the service left it accepted") }
  status
}

// Every write names its offer and can only take effect once, so it's safe to retry. The failure's
// cause is :timed_out if the last try ran out of time.
fn Service.post(self, path: Url, body: Str, id: OfferId) -> Status {
  call = web.Request { method: "POST", body: :json(body), effect: :repeatable }
  sent = @api.send(path, call)
  if ran_out_of_time(sent) {
    fail error.outcome_unknown("no response arrived in time", :timed_out, :peer)
  }

  wire = sent.require_success(call).parse_json<WireOffer>()
  if wire.id() != id { fail error.other("the service responded with another offer") }
  wire.offer().status
}

// The client's own error only has the cause :timed_out for the first of these. A refusal has said
// all that we need, however slow its body is.
fn ran_out_of_time(sent: web.SendResult) -> Bool {
  match sent {
    :timed_out | :not_sent(:timed_out) => true
    :truncated(status, :timed_out | :stalled | :out_of_time) => 200 <= status <= 299
    else => false
  }
}
