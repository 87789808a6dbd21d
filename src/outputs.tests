// What the program prints for a network, for tests.
import ./network { Network }
import ./report { Report }
import ./sheet
import ./sizes { Sizes }

pub fn report_of(network: Network, has_bursts: Bool = false) -> Text {
  sizes = Sizes.new(network, has_bursts)
  report = Report.new(network, sizes)
  report.pieces().flat_map(piece => report.bytes(piece)).into_text() else panic("it's UTF-8")
}

pub fn sheet_of(network: Network, has_bursts: Bool = false) -> Text {
  sheet.text(network, Sizes.new(network, has_bursts))
}
