// Turns a cattle sale's contract and scale tickets into the breeder's proceeds. This is all that
// callers see, and the work is done in src/.

pub module

import csv
import json
import ./src/contract as contracts
import ./src/contract_reader
import ./src/costs
import ./src/lots
import ./src/payments
import ./src/problems
import ./src/sale
import ./src/slide
import ./src/statement as statements
import ./src/taxes
import ./src/tickets as scale
import ./src/tickets_reader
import ./src/totals
import ./src/units

// What goes in.
pub type Contract = contracts.Contract
pub type Lot = contracts.Lot
pub type ShrinkRule = scale.ShrinkRule
pub type Slide = slide.Slide
pub type Levy = costs.Levy
pub type Vat = taxes.Vat
pub type Withholding = taxes.Withholding
pub type Terms = payments.Terms
pub type Installment = payments.Installment
pub type Ticket = scale.Ticket

// What comes out.
pub type Settlement = sale.Settlement
pub type Totals = totals.Totals
pub type SettledLot = lots.SettledLot
pub type WeighedTicket = scale.WeighedTicket
pub type Costs = costs.Costs
pub type LevyCharge = costs.LevyCharge
pub type VatAmounts = taxes.VatAmounts
pub type Withheld = taxes.Withheld
pub type Payment = payments.Payment
pub type Problem = problems.Problem

// The types of their fields.
pub type Class = units.Class
pub type Name = units.Name
pub type Head = units.Head
pub type Weight = units.Weight
pub type Kg = units.Kg
pub type Money = units.Money
pub type Amount = units.Amount
pub type Price = units.Price
pub type AgreedPrice = slide.AgreedPrice
pub type PriceChange = slide.PriceChange
pub type Percent = units.Percent
pub type Shrink = scale.Shrink
pub type CostPercent = costs.CostPercent
pub type Base = taxes.Base
pub type Days = payments.Days
pub type Parts = payments.Parts

// Settles a sale by lot and by payment date, or says why it can't be settled.
pub fn settle(contract: Contract, tickets: [Ticket]) -> Settlement fails Problem {
  // Callers get the answer that src/sale.stet's claims are about.
  claim never panics
  claim if succeeds { sale.settle(contract, tickets) returned result }
  claim if fails problem { sale.settle(contract, tickets) failed problem }

  sale.settle(contract, tickets)
}

// Reads a contract from JSON. README.md describes both formats.
pub fn read_contract(text: Str) -> Contract fails json.Error { contract_reader.read_contract(text) }

// Reads scale tickets from CSV.
pub fn read_tickets(text: Str) -> List<Ticket> fails csv.ParseError | csv.RecordError {
  tickets_reader.read_tickets(text)
}

// Writes a settlement for the breeder to read.
pub fn statement(settlement: Settlement) -> Text { statements.statement(settlement) }
