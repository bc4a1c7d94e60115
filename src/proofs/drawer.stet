part of drawer

pub proof fn Drawer.covers_fewer(self, wheels: [Teeth], fewer: [Teeth]) {
  require @covers(wheels)
  require every teeth: Teeth {
    fewer.count(wheel => wheel == teeth) <= wheels.count(wheel => wheel == teeth)
  }

  claim @covers(fewer)
}

pub proof fn Drawer.covers_one_more(self, wheels: [Teeth], teeth: Teeth) {
  require @covers(wheels), @can_spare(teeth, wheels)
  claim @covers(wheels + [teeth])
}
