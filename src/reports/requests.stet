// `resend`, with a row for each part to request again.
import ../bundle { Bundle, Request, gaps_in }
import ../sheet { Row, Sheet, row_about }

spec fn request_row(bundle: Bundle, request: Request) -> Row {
  reason: [u8] = match request.gap {
    :missing => "missing"
    :damaged => "damaged"
    :conflict => "conflict"
  }

  row_about(bundle.id, [signed_decimal(request.part), decimal(bundle.slots.size), reason])
}

spec fn request_rows(bundle: Bundle) -> [Row] {
  gaps_in(bundle.slots).map(request => request_row(bundle, request))
}

pub fn requests(bundles: [Bundle]) -> Sheet {
  // Each part that's lacking is listed once, and no other is.
  claim result.rows == bundles.flat_map(request_rows)

  var out = Sheet(["sender", "survey", "edition", "part", "parts", "reason"])
  for at, bundle in bundles {
    invariant out.rows == bundles[..at].flat_map(request_rows)

    spec before = out.rows
    for index, request in bundle.requests() {
      invariant out.rows == before + request_rows(bundle)[..index]

      out.add_about(bundle.id, ["{request.part}", "{bundle.slots.size}", request.gap.name])
    }
  }

  out
}
