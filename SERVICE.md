# The offer service
The service delivers offers to graduates and takes their replies. `OFFER_SERVICE_URL` is its address
for one intake, which holds only this program's offers. Every call has the header
`Authorization: Bearer $OFFER_SERVICE_TOKEN`.

An offer is identified by its division and graduate, and looks like this:

    {"division": "Risk", "graduate": "ann", "round": 1,
     "status": "open", "expires_at": "2027-01-14T09:00:00Z"}

| Call | Body | What it does | Response |
|-|-|-|-|
| `GET /offers` | | Nothing | `{"now": TIME, "offers": [OFFER, …]}`, with every offer ever made |
| `POST /offers` | `division`, `graduate`, `round`, `reply_days` | Makes an `open` offer that expires `reply_days` from now, unless the offer exists | The offer |
| `POST /withdrawals` | `division`, `graduate`, `round` | Changes an `open` offer to `withdrawn`, and leaves any other alone. If there's no such offer, records one as `withdrawn` and expiring now, so that it can't arrive late | The offer |
| `POST /releases` | `division`, `graduate` | Changes an `accepted` offer to `released`, and leaves any other alone | The offer |

A graduate can change an `open` offer to `accepted` or `declined`, and an `accepted` one to
`declined`.

The program relies on these promises:
- Calls and replies take effect one at a time, and each response shows the state just after its call.
  So a call can be repeated safely, and an acceptance and a withdrawal can't both win.
- An offer stays `open`, and can be accepted, until it's withdrawn. Expiry alone changes nothing.
- `declined`, `withdrawn` and `released` are final, and no offer is ever deleted.
