part of drawer

pub proof fn Drawer.covers_without(self, wheels: [Teeth], at: Int) {
  require @covers(wheels), 0 <= at < wheels.size
  claim @covers(wheels.without(at))

  prove every teeth: Teeth {
    wheels.without(at).count(wheel => wheel == teeth) <= wheels.count(wheel => wheel == teeth)
  }
}
