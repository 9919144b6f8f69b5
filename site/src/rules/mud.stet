// What one patch of mud holds, and the chemistry that goes on there without any microbes.
import ./grid { patch_count }
import ./luck { Luck }

// Every amount is in whole units.
pub data Mud {
  // These are dissolved, and seep from patch to patch.
  oxygen: Size = 0,
  food: Size = 0,
  iron: Size = 0,
  sulfide: Size = 0,
  sulfate: Size = 0,

  // These are solid forms of sulfur.
  egg: Size = 0,
  granules: Size = 0,
  iron_sulfide: Size = 0,

  // These are solids that have no sulfur in them.
  paper: Size = 0,
  nail: Size = 0,
  tablet: Size = 0,

  // A crumb of the old pond bed shelters one spore of each microbe through hard times.
  has_crumb: Bool = false,
}

// The mud in each patch of a jar.
pub type Sediment = List<Mud> where it.size == patch_count

pub spec fn crumb_count(sediment: Sediment) -> Int { sediment.count(mud => mud.has_crumb) }

pub spec fn have_same_crumbs(a: Sediment, b: Sediment) -> Bool {
  crumb_count(a) == crumb_count(b)
    and every patch in 0..patch_count { a[patch].has_crumb == b[patch].has_crumb }
}

// The mud's own minerals keep about this much iron dissolved.
pub const usual_iron = 120

pub fn Mud.sulfur(self) -> Int { @sulfide + @sulfate + @egg + @granules + @iron_sulfide }

pub fn transfer(edit from: Size, edit to: Size, amount: Size) {
  require amount <= from

  from -= amount
  to += amount
}

// An hour of chemistry.
pub fn Mud.react(edit self, is_water: Bool, luck: Luck) {
  claim @sulfur() == old @sulfur()

  @dissolve_solids(luck)
  @react_sulfur(luck)
  if not is_water { @rot(luck) }
  @food -= luck.share(@food, 6)
}

fn Mud.dissolve_solids(edit self, luck: Luck) {
  rotten = luck.share(@egg, 8)
  transfer(edit @egg, edit @sulfide, rotten)
  @food += rotten / 4
  transfer(edit @paper, edit @food, luck.share(@paper, 2))
  transfer(edit @nail, edit @iron, luck.share(@nail, 6))
  transfer(edit @tablet, edit @oxygen, luck.share(@tablet, 5))
}

// Oxygen burns sulfide to sulfate, and spare iron locks it away. Both solids weather to sulfate.
fn Mud.react_sulfur(edit self, luck: Luck) {
  burned = luck.share(min(@sulfide, @oxygen), 60)
  transfer(edit @sulfide, edit @sulfate, burned)
  @oxygen -= burned / 2

  locked = luck.share(min(@sulfide, max(@iron - usual_iron, 0)), 300)
  transfer(edit @sulfide, edit @iron_sulfide, locked)
  @iron -= locked

  weathered = luck.share(@iron_sulfide, 2 + min(@oxygen, 400) / 8)
  transfer(edit @iron_sulfide, edit @sulfate, weathered)
  transfer(edit @granules, edit @sulfate, luck.share(@granules, 60))
}

// Rot uses up oxygen, faster where there's more food, and frees iron from the minerals.
fn Mud.rot(edit self, luck: Luck) {
  @oxygen -= luck.share(@oxygen, 30 + min(@food, 4000) / 10)
  @iron += luck.share(max(usual_iron - @iron, 0), 80)
}
