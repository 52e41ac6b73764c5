// The design that's on the screen.
import ./rules/examples { Example }
import ./rules/report { Report }

pub var design = Example.everyday.design()
pub live report = Report(@design)
