// The end that receives samples. It scores the channels, and decides the map for both ends.
import ./channels { Channel, ChannelSet, lists_one_set }
import ./contact { is_in_contact }
import ./delivery { Delivery }
import ./hop { Slot, channel_for }
import ./plan { Plan, notice_slots }
import ./queue { SampleNumber }
import ./scores { Scores }
import ./settings { Settings }
import ./wire { Frame, Refusal }

pub type Base {
  pub readonly settings: Settings,
  pub readonly plan: Plan,
  scores: Scores,

  // The channels to leave out of each map that's chosen.
  pub readonly barred: ChannelSet = ChannelSet {},

  // Every earlier sample has been delivered or reported in a gap, or came before this base resumed.
  pub readonly wanted: SampleNumber = 0,

  // The slot after the latest poll's.
  pub readonly free_slot: Int = 0,
  unanswered: SentPoll? = none,

  // The slot of the latest reply that was taken.
  pub readonly latest_reply: Slot? = none,
}
  claim @plan.suits(@settings) and @plan.switch_at < @free_slot + notice_slots
  claim @settings.can_spare(@barred)
  claim if @unanswered is some(sent) { sent.slot == @free_slot - 1 }
  claim if @latest_reply is some(latest) { latest < @free_slot }

data SentPoll { slot: Slot, channel: Channel }

// Why a base didn't take a set of channels to bar.
pub type BarRefusal = outside_band(Int) | too_few_left

BarRefusal is Shown {
  fn text(self) -> Text {
    match self {
      :outside_band(channel) => "channel {channel} is outside the band"
      :too_few_left => "fewer than min_map_size channels would be left"
    }
  }
}

// To resume an earlier base's stream, give the number of the first sample that's still wanted. No
// sample before it is delivered, or counted in a gap.
pub fn Base.new(settings: Settings, wanted: SampleNumber = 0) -> Base {
  claim result.settings == settings and result.wanted == wanted and result.free_slot == 0
  claim result.scores.is_blank() and result.unanswered == none and result.latest_reply == none
  claim every slot: Slot { result.map(slot) == settings.band() }
  claim result.barred.size() == 0
  claim never allocates

  Base { settings, plan: Plan.first(settings), scores: Scores.new(), wanted }
}

// Returns the map for a slot, from the latest poll's on, as far as it has been decided.
pub fn Base.map(self, slot: Slot) -> ChannelSet {
  claim result.size() >= @settings.min_map_size
  claim result == if slot < @plan.switch_at { @plan.map } else { @plan.next_map }

  @plan.map_at(slot)
}

// Returns the channel on which to send this slot's poll, and then to listen for the reply.
pub fn Base.channel(self, slot: Slot) -> Channel {
  claim result == channel_for(@settings, @map(slot), slot)
  claim never panics
  claim never allocates

  @plan.channel_at(@settings, slot)
}

// Returns how many of the channel's last eight tries failed.
pub fn Base.score(self, channel: Channel) -> Int {
  claim result == @scores.failures(channel) and 0 <= result <= 8

  @scores.score(channel)
}

// Leaves these channels out of each map that's chosen from now on, in place of those that were
// barred before. Rescue and probe slots still visit them. If it fails, the old set stays in force.
//
// It takes plain numbers, so that one that no ChannelSet could hold is refused like any other.
pub fn Base.bar(edit self, channels: [Int]) fails BarRefusal {
  claim if fails { identical(self, old self) }
  claim identical(self, Base { ..old self, barred: @barred })
  claim if succeeds { @barred.is_listed_by(channels) }

  // It takes just the sets that are in the band, and leave enough of it for a map.
  spec is_in_band = every channel in channels { 0 <= channel < old @settings.channel_count }
  claim if not is_in_band { fails }
  claim every set: ChannelSet {
    if is_in_band and set.is_listed_by(channels) {
      succeeds == (@settings.channel_count - set.size() >= @settings.min_map_size)
    }
  }

  claim never panics
  claim never allocates

  var barred = ChannelSet {}
  for at, channel in channels {
    invariant barred.is_within(@settings.band())
    invariant every other in 0..64 { barred.has(other) == channels[..at].has(other) }

    if not (0 <= channel < @settings.channel_count) { fail :outside_band(channel) }
    barred.add(channel)
  }

  prove every set: ChannelSet {
    if set.is_listed_by(channels) { set == barred }
  } by {
    lists_one_set(channels, set, barred)
  }

  if not @settings.can_spare(barred) { fail :too_few_left }
  @barred = barred
}

// Returns whether the base is up in a slot, from the latest poll's on. It is in a slot in which it
// takes a reply, and for the 127 after.
pub fn Base.is_up(self, slot: Slot) -> Bool {
  claim result == (@latest_reply is some(latest) and slot - latest <= 127)
  claim never panics
  claim never allocates

  is_in_contact(@latest_reply, slot)
}

// Starts a slot, and returns the poll to send in it. If the poll before this one got no reply, that
// counts against its channel.
//
// Slots may be skipped, but not repeated. Except in a pause, poll in each one where slot + link_id
// is a multiple of 8. Only those test a retired channel, or find a headset whatever its map.
pub fn Base.poll(edit self, slot: Slot) -> Frame {
  require slot >= @free_slot

  // No call returns for a slot that has been used or passed.
  claim old @free_slot <= slot and @free_slot == slot + 1

  // No change takes effect without 64 slots' notice, and none is altered once it's announced.
  claim every later: Slot {
    if slot <= later < slot + 64 { @map(later) == (old self).map(later) }
  }

  claim if slot < old @plan.switch_at { @plan == old @plan }

  // Each new map comes from the scores, so the claims of `revise` hold for it.
  claim if slot >= old @plan.switch_at {
    @plan.next_map == @scores.revise(@settings, @plan.map, @barred) and @plan.switch_at == slot + 64
  }

  // No map that's chosen has a barred channel.
  claim every channel in 0..64 {
    if slot >= old @plan.switch_at and @barred.has(channel) { not @plan.next_map.has(channel) }
  }

  // Unless it's barred, no channel is retired while one that scores worse is kept.
  claim every retired in 0..@settings.channel_count {
    if slot >= old @plan.switch_at and @plan.map.has(retired) and not @plan.next_map.has(retired) {
      every kept in 0..@settings.channel_count {
        if @plan.next_map.has(kept) { @score(kept) <= @score(retired) or @barred.has(retired) }
      }
    }
  }

  // The only try that's scored is the poll before this one, and only if it got no reply.
  claim match old @unanswered {
    some(sent) => @scores.adds_failure(old @scores, sent.channel)
    none => identical(@scores, old @scores)
  }

  claim every channel in 0..64 {
    0 <= @score(channel) - (old self).score(channel) <= Int((old @unanswered)?.channel == channel)
  }

  claim @unanswered == SentPoll { slot, channel: @channel(slot) }
  claim wire.is_poll(@settings, slot, result.bytes(), wire.Poll { wanted: @wanted, plan: @plan })
  claim @wanted == old @wanted and @settings == old @settings and @latest_reply == old @latest_reply
  claim @barred == old @barred
  claim terminates
  claim never panics
  claim never allocates

  if @unanswered is some(sent) { @scores.record_failure(sent.channel) }
  @free_slot = slot + 1

  // Each switch is followed at once by the review that decides the next one.
  if slot >= @plan.switch_at {
    map = @plan.next_map
    next_map = @scores.revise(@settings, map, @barred)
    @plan = Plan { map, next_map, switch_at: slot + notice_slots }
  }

  @unanswered = SentPoll { slot, channel: @plan.channel_at(@settings, slot) }
  wire.encode_poll(@settings, slot, wire.Poll { wanted: @wanted, plan: @plan })
}

// Takes what was heard after the latest poll, and returns what it adds to the stream.
pub fn Base.receive(edit self, frame: [u8]) -> Delivery fails Refusal {
  from frame

  claim if fails { identical(self, old self) }
  claim @plan == old @plan and @settings == old @settings and @free_slot == old @free_slot
  claim @barred == old @barred

  // It takes just the replies to the latest poll that go on from the samples that it has.
  claim succeeds
    == (old @unanswered is some(sent)
      and wire.is_reply(@settings, sent.slot, frame)
      and old @wanted <= frame.load_le64(1)
      and Int(frame.load_le64(1)) + (frame.size - 13) / @settings.sample_size <= 1 << 56)

  claim if succeeds {
    result.position + result.lost == frame.load_le64(1)
      and result.samples == frame[9..frame.size - 4]
  }

  // Any reply that's taken is a success for its poll's channel, with or without samples or a gap.
  claim if succeeds {
    old @unanswered is some(sent)
      and @scores.adds_success(old @scores, sent.channel)
      and @unanswered == none
  }

  claim every channel in 0..64 { @score(channel) <= (old self).score(channel) }
  claim if succeeds { @latest_reply == old @free_slot - 1 }

  // The deliveries cover the stream with no hole and no overlap.
  claim if succeeds {
    result.position == old @wanted
      and result.sample_size == @settings.sample_size
      and (@wanted - result.position - result.lost) * result.sample_size == result.samples.size
  }

  claim never panics
  claim never allocates

  sent = @unanswered else fail :unexpected
  reply = wire.decode_reply(@settings, sent.slot, frame)

  // The headset has just heard which sample is wanted, so it never sends an earlier one.
  if reply.first < @wanted { fail :malformed }
  count = reply.samples.size / @settings.sample_size
  end = SampleNumber.of(reply.first + count) else fail :malformed

  delivery = Delivery.new(@wanted, reply.first - @wanted, reply.samples, @settings.sample_size)
  @wanted = end
  @unanswered = none
  @latest_reply = sent.slot
  @scores.record_success(sent.channel)
  delivery
}

// Returns the frame that tells a searching headset this slot's number, or none if the base is up.
// Send it once, on this slot's channel, after the time for a reply has passed.
pub fn Base.beacon(self, slot: Slot) -> Frame? {
  claim (result is none) == @is_up(slot)
  claim if result is some(frame) { wire.is_beacon(@settings, slot, frame.bytes()) }
  claim never panics
  claim never allocates

  if @is_up(slot) { none } else { wire.encode_beacon(@settings, slot) }
}

// Whether this slot's poll has been sent, and has had no reply yet. This is for the claims.
pub spec fn Base.is_waiting_in(self, slot: Int) -> Bool {
  @unanswered is some(sent) and sent.slot == slot
}
