// Nothing is ever deleted, so each registrar has a quota on what it can add to the store.
//
// Only requests, unlocks and new codes spend it. Every answer follows a request, every new lock an
// unlock and every revocation a code. So those are bounded too, and a registrar can always defend
// its domains.
import settings
import server/http { SignedIn }
import server/rate

pub data Quota { per_day: Int }

pub fn from_settings() -> Quota {
  Quota { per_day: settings.int("DAILY_QUOTA", 1, 1_000_000_000) else 100_000 }
}

pub fn spend(signed_in: SignedIn<Text>) {
  n = settings.Given<Quota>.get().per_day
  rate.enforce(rate.Rate { name: "daily quota", n, per: 24h, burst: n }, signed_in.id)
}
