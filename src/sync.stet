// The route that brings a phone up to date.
import codec
import error
import json { Json }
import server/compression
import server/http { Request, Response, SignedIn }
import server/saved_state { Database }
import server/verbs { Verbs }
import ./access
import ./device { DeviceName }
import ./plan { Plan, plan_sync }
import ./state { database, State }
import ./update { patch_json, whole_json }

pub fn add_routes(edit router: http.Router<Text>) { router.write("POST /devices/:name/sync", sync) }

// This is text, since a whole number may be too large for an Int.
type WholeNumber = Text
  where not it.is_empty() and it.bytes.all(byte => byte.is_digit()),
    "must be a whole number, 0 or more"

// `have` is the version on the phone. It may be missing, or one that the service has forgotten.
data Asking { have: Text = "", max: WholeNumber? }
Asking is http.Query { null_is_none = false }

// The most bytes that the reader will pay for. A `max` that's too large for an Int caps nothing.
fn Asking.cap(self) -> Int? { (try @max).to_int() }

// This uses `change` and not `write`, which would store the reply for a repeat of the request. A
// sync is safe to repeat, and a stored reply could show a post that has since been removed.
fn sync(caller: SignedIn<Text>, request: Request, name: DeviceName, asking: Asking) -> Response {
  // The reply is made from a plan for this device and this version, once that plan is saved.
  claim before plan_sync(_, _, device_name, have, _) { device_name == name and have == asking.have }

  claim before reply_to(asked, planned) {
    identical(asked, request)
      and (any plan_sync(_, _, _, _, _) returned made { identical(made, planned) })
      and any Database<State>.change<Plan>(_, _) returned saved { identical(saved, planned) }
  }

  // That reply is sent unless it's over the cap, and then only its size is.
  claim if succeeds {
    any reply_to(_, _) returned reply {
      if asking.cap() is some(cap) and body_size(reply) > cap {
        any quote(cost) returned refusal { cost == body_size(reply) and identical(refusal, result) }
      } else {
        identical(reply, result)
      }
    }
  }

  // Whatever the reply is made from, a reader is never sent more of it than they agreed to.
  claim if succeeds and result.status != 412 and asking.cap() is some(cap) {
    body_size(result) <= cap
  }

  // The version is saved even if the reply turns out to be over the cap. Its name affects the size
  // after gzip, so the phone has to get the same one when it accepts the quote.
  plan = save_plan(caller, name, asking.have)
  reply = reply_to(request, plan)
  cost = body_size(reply)
  if asking.cap() is some(cap) and cost > cap { quote(cost) } else { reply }
}

// A phone that's current is told so even if there's no room to save which version it named.
fn save_plan(caller: SignedIn<Text>, name: DeviceName, have: Str) -> Plan {
  plan_in_store(caller, name, have, saves_if_current: true) catch error.Error { status: 507, .. } {
    plan_in_store(caller, name, have, saves_if_current: false)
  }
}

fn plan_in_store(
  caller: SignedIn<Text>,
  name: DeviceName,
  have: Str,
  saves_if_current: Bool,
) -> Plan {
  database.change(caller, (state, tx) => {
    plan = plan_sync(edit state, access.writer_for(tx), name, have, new_version_name())
    if not saves_if_current and plan.is_current() { tx.rollback() }
    plan
  })
}

data Quote is Json { cost: Size }

fn quote(cost: Size) -> Response {
  claim result.status == 412

  http.json(412, json.encode(Quote { cost }))
}

fn reply_to(request: Request, plan: Plan) -> Response {
  claim (result.status == 204) == plan.is_current()

  // Any other reply is the whole feed, or a patch to it from the list that the phone named.
  claim plan.is_current() or any as_sent(_, body) returned sent {
    identical(sent, result)
      and (body == whole_json(plan.version, plan.feed)
        or (plan.held is some(held)
          and body == patch_json(plan.have, held, plan.version, plan.feed, plan.limit)))
  }

  // It's no larger than either of those, as they'd be sent, and a tie goes to the patch.
  claim plan.is_current() or any as_sent(_, body) returned sent {
    body == whole_json(plan.version, plan.feed) and body_size(result) <= body_size(sent)
  }

  claim plan.is_current() or plan.held is none or any as_sent(_, body) returned sent {
    plan.held is some(held)
      and body == patch_json(plan.have, held, plan.version, plan.feed, plan.limit)
      and (identical(result, sent) or body_size(result) < body_size(sent))
  }

  // Both are compressed, or not, as this phone asked.
  claim before as_sent(asked, _) { identical(asked, request) }

  if plan.is_current() { return http.empty(204) }
  whole = as_sent(request, whole_json(plan.version, plan.feed))
  held = plan.held else return whole
  patch = as_sent(request, patch_json(plan.have, held, plan.version, plan.feed, plan.limit))
  smaller(patch, whole)
}

// Compressing can change which reply is smaller, so it's done before they're compared.
fn as_sent(request: Request, take body: Text) -> Response {
  claim result.status == 200

  var response = http.json(200, body)
  compression.gzip(request, edit response)
  response
}

// A counter would be shorter, but would give an old name to a new list once a device had been
// registered again or a backup restored.
fn new_version_name() -> Text { codec.base64_url(Random.bytes(8)) }

fn smaller(take patch: Response, take whole: Response) -> Response {
  claim identical(result, old patch) or identical(result, old whole)
  claim identical(result, old patch) or body_size(result) < body_size(old patch)
  claim body_size(result) <= body_size(old patch) and body_size(result) <= body_size(old whole)

  if body_size(whole) < body_size(patch) { whole } else { patch }
}

fn body_size(response: Response) -> Size {
  (response.bytes() else panic("a feed has no secret in it")).size
}
