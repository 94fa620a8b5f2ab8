// The sites that have asked to be left alone for a while.
import ./fetching
import ./rounds { Reply }
import ./sites

const default_pause = 1h  // for a site that turns us away without saying for how long

// When each site's pause ends.
pub type Pauses = distinct Map<Text, Moment>

pub fn Pauses.is_paused(self, address: Str, now: Moment) -> Bool {
  // A site is left until its pause ends, but never for one that ends over thirty days from now.
  claim result == (@value.get(sites.site_of(address)) is some(until) and 0s < until - now <= 720h)

  @end_for(address, now) is not none
}

// Returns none unless the feed's site is paused.
pub fn Pauses.end_for(self, address: Str, now: Moment) -> Moment? {
  until = try @value.get(sites.site_of(address))
  if is_in_force(until, now) { until } else { none }
}

pub fn Pauses.update(edit self, replies: [Reply], now: Moment) {
  // If a pause from a wrong clock were kept, it would come into force as its end drew near.
  @value.retain((_, until) => is_in_force(until, now))
  for reply in replies {
    if reply.answer is :turned_away(_, pause) {
      @value[sites.site_of(reply.feed.address)] = now + (pause else default_pause)
    }
  }
}

// A pause that ends further off than any site may ask for was set when the clock was wrong.
fn is_in_force(until: Moment, now: Moment) -> Bool { now < until <= now + fetching.longest_pause }
