// Does the job of a distributor's rotor: it knows which coil is next, and how far the crank has to
// turn to bring that coil's pistons to top dead center.
//
// A coil's revolution runs from one bottom dead center to the next. It has one turn in each, which
// ends when it fires or when it's too late to.

import ./angles { Angle, Sweep, degree, revolution }

// Each coil sparks two cylinders at once, so a six has three coils.
pub type CoilCount = Int where 1 <= it <= 4

// Coils are numbered in firing order.
pub type Coil = Int where 0 <= it < 4

// This far past top dead center, a spark does little but heat the exhaust.
pub const latest_spark = 20 * degree

// A turn begins this far before top dead center. That's well after bottom dead center, so that a
// false tooth, which puts the count ahead of the crank, doesn't move it into the last revolution.
const earliest_charge = 150 * degree

// While the count is in doubt, a charge waits until here. That leaves room for the count to be a
// quarter of a turn ahead. A crank that really gains speed so fast is slow, and needs no sooner
// charge.
pub const earliest_charge_in_doubt = 90 * degree

// The angle from the last tooth to a top dead center, which is negative once that has passed.
pub type Lead = Int where -latest_spark < it <= revolution + earliest_charge

pub type Rotor {
  pub readonly coils: CoilCount,
  pub readonly top_dead_center: Angle,
  pub readonly coil: Coil,
  pub readonly lead: Lead,
  spacing: Int,
}
  claim @coil < @coils and @spacing == revolution / @coils

// Returns a rotor for a crank that's at the first tooth after the gap. `top_dead_center` is coil
// 0's.
pub fn Rotor.new(coils: CoilCount, top_dead_center: Angle) -> Rotor {
  claim result.coils == coils and result.top_dead_center == top_dead_center
  claim result.is_at(0) and result.lead >= 0

  spacing = revolution / coils
  coil = (coils - top_dead_center / spacing) % coils
  Rotor { coils, top_dead_center, coil, lead: top_dead_center % spacing, spacing }
}

// Whether the next coil's turn has begun.
pub fn Rotor.is_ready(self) -> Bool { @lead <= earliest_charge }

// Follows the crank to the next tooth. Returns true if that ends a coil's turn.
pub fn Rotor.turn(edit self, sweep: Sweep) -> Bool {
  claim every angle: Int {
    if (old self).is_at(angle) { @is_at(angle + sweep) }
  }

  claim every coil in 0..@coils {
    passed = if result and coil == old @coil { revolution } else { 0 }
    @lead_of(coil) == (old self).lead_of(coil) - sweep + passed
  }

  lead = @lead - sweep
  if lead > -latest_spark {
    @lead = lead
    return false
  }

  @lead = lead + @spacing
  @coil = @following_coil()
  true
}

// Ends the turn of a coil that has fired, or that's too late to.
pub fn Rotor.move_on(edit self) {
  proved require @is_ready()
  claim every angle: Int {
    if (old self).is_at(angle) { @is_at(angle) }
  }

  claim every coil in 0..@coils {
    @lead_of(coil) == (old self).lead_of(coil) + if coil == old @coil { revolution } else { 0 }
  }

  @lead += @spacing
  @coil = @following_coil()
}

fn Rotor.following_coil(self) -> Coil {
  if @coil + 1 < @coils { @coil + 1 } else { 0 }
}

// The angle from the last tooth to the top dead center that a coil will next fire for.
pub spec fn Rotor.lead_of(self, coil: Int) -> Int {
  @lead + (coil - @coil) * @spacing + if coil < @coil { revolution } else { 0 }
}

// Whether a coil's turn has begun, and not yet ended.
pub spec fn Rotor.has_turn(self, coil: Int) -> Bool { @lead_of(coil) <= earliest_charge }

// Whether the rotor agrees with a crank whose last tooth was at this angle.
pub spec fn Rotor.is_at(self, angle: Int) -> Bool {
  (angle + @lead - @top_dead_center - @coil * @spacing) % revolution == 0
}

// Whether a crank that sweeps on from `angle` passes the place where a coil's turn begins.
pub spec fn Rotor.passes_turn_of(self, coil: Int, angle: Int, sweep: Int) -> Bool {
  opaque
  begins = @top_dead_center + coil * @spacing - earliest_charge
  0 < (begins - angle).floor_mod(revolution) <= sweep
}
