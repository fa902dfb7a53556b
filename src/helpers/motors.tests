// The small tower, and the repairs that scenes start from.
import time
import server/scenarios { TestClient }
import ../apartments
import ../repairs { Details }
import ./actions { pay, repay }
import ./users { signed_in }

// Sets up G1, 101, 201 and 301, and returns the treasurer.
pub fn small_tower() -> TestClient {
  hoda = signed_in("hoda")
  hoda.send(Server.apartments.add_floors(0, 3, 1))
  hoda
}

// In the small tower, the shares of this are 100, 200, 300 and 400.
pub fn add_motor(treasurer: TestClient) -> Text {
  treasurer.send(Server.repairs.add(Details { title: "New motor", price: 1_000 }))
}

// G1 has paid 100, and 101 has paid 900.
pub fn funded_motor(hoda: TestClient) -> Text {
  motor = add_motor(hoda)
  pay(hoda, motor, "G1", 100)
  pay(hoda, motor, "101", 900)
  motor
}

// Adds the motor, and funds it without 301's 400. Of that, G1 covers 300 and 101 covers 100.
pub fn covered_motor(treasurer: TestClient) -> Text {
  motor = add_motor(treasurer)
  for (number, amount) in [("G1", 400), ("101", 300), ("201", 300)] {
    pay(treasurer, motor, number, amount)
  }

  motor
}

// G1, 101, 201 and 301 have paid 400, 300, 300 and 200, and G1 has been handed 150.
pub fn part_repaid_motor(hoda: TestClient) -> Text {
  motor = covered_motor(hoda)
  pay(hoda, motor, "301", 200)
  repay(hoda, motor, "G1", 150)
  motor
}

// Adds the motor, for which 101's 1,000 arrives just after 301's 400.
pub fn overpaid_motor(treasurer: TestClient) -> Text {
  motor = add_motor(treasurer)
  pay(treasurer, motor, "301", 400)
  pay(treasurer, motor, "101", 1_000)
  motor
}

pub fn march(day: Int) -> time.Date { time.Date.of(2027, 3, day) else panic("that's a date") }
