// A fake of the service in SERVICE.md, which also checks the rules at every call.
import json
import time
import server/scenarios { FakeResponse, PeerRequest, Peers }
import ./examples { lists_of }
import ./lists { Lists }

pub data FakeOffer { division: Text, graduate: Text, round: Int, status: Text, expires_at: Moment }
pub FakeOffer is json.Json

// Returns the offer's name as the program prints it.
pub fn FakeOffer.label(self) -> Text { "{@division}, {@graduate}" }

pub shared type FakeService {
  // The lists as the test last wrote them. The checks go by their places and marks.
  pub lists: Lists = lists_of([], []),
  pub offers: List<FakeOffer> = [],
  // The labels of the offers that have reached their graduates.
  pub delivered: List<Text> = [],
  // Each offer that was withdrawn or released, with each job that its graduate had then.
  pub ended_beside: List<(FakeOffer, FakeOffer)> = [],
  // These graduates accept an offer just before its withdrawal arrives.
  pub accepts_at_last_moment: List<Text> = [],
  // These graduates give up their new job just before the release of their old one arrives.
  pub gives_up_at_last_moment: List<Text> = [],
  // Offers to these graduates get a 422.
  pub unreachable: List<Text> = [],
  // The labels of the offers whose withdrawal or release gets a 422.
  pub stuck: List<Text> = [],
  // Any write about an offer with one of these labels gets that response, and has no effect.
  pub bad_responses: Map<Text, FakeResponse> = Map(),
  // After it has taken this many offers, every call gets a 503.
  pub fails_after: Int? = none,
  // A release gets a 200, but leaves the offer as it is.
  pub ignores_releases: Bool = false,
  // How far the service's clock is ahead of the program's.
  pub clock_offset: Duration = 0s,
  // The service's clock stands still at this time.
  pub stopped_at: Moment? = none,
}

pub FakeService is Peers {
  fn respond(edit self, request: PeerRequest) -> FakeResponse {
    if request.header("authorization") != "Bearer placeholder-token" {
      return FakeResponse { status: 401 }
    }

    if @fails_after == @offers.size { return FakeResponse { status: 503 } }

    if request.route[0] == "POST" and @bad_responses.get(label_in(request)) is some(response) {
      return response
    }

    match request.route {
      ["GET", "offers"] => {
        listing = json.object().put("now", time.format(@now(request))).put("offers", @offers)
        FakeResponse { body: listing.finish() }
      }
      ["POST", "offers"] => @create(request)
      ["POST", _] if @stuck.has(label_in(request)) => FakeResponse { status: 422 }
      ["POST", "withdrawals"] => @withdraw(request)
      ["POST", "releases"] => @release(request)
      else => FakeResponse { status: 404 }
    }
  }
}

fn FakeService.now(self, request: PeerRequest) -> Moment {
  @stopped_at else (request.at + @clock_offset)
}

fn FakeService.find(self, division: Str, graduate: Str) -> Int? {
  @offers.find_where(offer => offer.division == division and offer.graduate == graduate)
}

fn label_in(request: PeerRequest) -> Text {
  "{request.text_at("division")}, {request.text_at("graduate")}"
}

fn offer_in(request: PeerRequest, status: Str, expires_at: Moment) -> FakeOffer {
  division = request.text_at("division")
  graduate = request.text_at("graduate")
  FakeOffer { division, graduate, round: request.int_at("round"), status, expires_at }
}

fn FakeService.create(edit self, request: PeerRequest) -> FakeResponse {
  division = request.text_at("division")
  graduate = request.text_at("graduate")
  expect not @lists.left.has(graduate)  // No offer is sent to someone who has left.
  if @find(division, graduate) is some(at) {
    return FakeResponse { body: json.encode(@offers[at]) }
  }

  if @unreachable.has(graduate) { return FakeResponse { status: 422 } }

  // No division promises more jobs than it has.
  promised =
    @offers.count(offer => offer.division == division and offer.status is "open" | "accepted")
  expect promised < @lists.divisions[division].places

  offer = offer_in(request, "open", @now(request) + 24h * request.int_at("reply_days"))
  @offers.push(offer)
  @delivered.push(offer.label())
  FakeResponse { status: 201, body: json.encode(offer) }
}

fn FakeService.withdraw(edit self, request: PeerRequest) -> FakeResponse {
  if @find(request.text_at("division"), request.text_at("graduate")) is none {
    @offers.push(offer_in(request, "uncertain", @now(request)))
    @end(@offers.size - 1, "withdrawn")
  }

  at = @named_by(request)
  if @accepts_at_last_moment.has(@offers[at].graduate) and @offers[at].status == "open" {
    @offers[at].status = "accepted"
  }

  if @offers[at].status == "open" {
    // Nobody's time to reply is cut short, unless they've accepted another job or have left.
    expect @now(request) > @offers[at].expires_at
      or @has_another_job(@offers[at])
      or @lists.left.has(@offers[at].graduate)
    @end(at, "withdrawn")
  }

  FakeResponse { body: json.encode(@offers[at]) }
}

fn FakeService.release(edit self, request: PeerRequest) -> FakeResponse {
  at = @named_by(request)
  if @offers[at].status == "accepted" and not @ignores_releases {
    expect @has_another_job(@offers[at])  // Nobody is left without a job.
    @end(at, "released")

    // The program can't have known of this, so it comes after the check.
    graduate = copy @offers[at].graduate
    if @gives_up_at_last_moment.has(graduate) {
      for edit offer in @offers {
        if offer.graduate == graduate and offer.status == "accepted" { offer.status = "declined" }
      }
    }
  }

  FakeResponse { body: json.encode(@offers[at]) }
}

fn FakeService.end(edit self, at: Int, status: Str) {
  @offers[at].status = status
  ended = copy @offers[at]
  for job in @offers {
    if job.graduate == ended.graduate and job.status == "accepted" {
      @ended_beside.push((ended, job))
    }
  }
}

fn FakeService.named_by(self, request: PeerRequest) -> Int {
  @find(request.text_at("division"), request.text_at("graduate")) else panic("no such offer")
}

fn FakeService.has_another_job(self, offer: FakeOffer) -> Bool {
  @offers.any(other => {
    other.graduate == offer.graduate
      and other.division != offer.division
      and other.status == "accepted"
  })
}

// Gives a graduate's reply, which is "accepted" or "declined".
pub fn FakeService.reply(edit self, graduate: Str, status: Str, division: Str) {
  at = @find(division, graduate) else panic("{graduate} has no offer from {division}")
  expect @offers[at].status is "open" | "accepted"
  @offers[at].status = status
}

pub fn FakeService.summary(self) -> Text {
  @offers.map(offer => "{offer.division} {offer.graduate} {offer.status}").sorted().join(", ")
}
