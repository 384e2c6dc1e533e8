// Short ways for tests to write messages.
import ./geometry { Millimeters, Point, Segment }
import ./protocol { Count, Credit, CreditCount, Delivery, Epoch, Flameout, Job, Numbered }
import ./protocol { Report, Start }

pub fn job_of(segments: Count) -> Job { Job { id: "bracket", segments } }

// Each segment is 50 mm long, which takes a second at the table's usual speed.
pub fn segment(number: Count) -> Segment {
  y = Millimeters.units(number * 1000)
  Segment { from: Point { x: 0, y }, to: Point { x: 50, y } }
}

pub fn delivery(epoch: Epoch, number: Count) -> Delivery {
  Delivery { epoch, number, segment: segment(number) }
}

pub fn started(epoch: Epoch, last_cut: Count) -> Report { :start(Start { epoch, last_cut }) }

pub fn credit(epoch: Epoch, count: CreditCount) -> Report { :credit(Credit { epoch, count }) }

pub fn ack(number: Count) -> Report { :ack(Numbered { number }) }

pub fn cut(number: Count) -> Report { :cut(Numbered { number }) }

pub fn flameout(last_cut: Count) -> Report { :flameout(Flameout { last_cut }) }
