// The spec's website, which several modules' tests use.
import ./discount { DiscountScope }
import ./ledger { Terms }
import ./plan { Feature, Plan, Task }
import ./project { Agreement, Project }
import ./schedule { Milestone }

pub fn website_plan() -> Plan {
  tasks = [
    Task { name: "design", list_price: 2000 },
    Task { name: "content", list_price: 1500, needs: ["design"] },
    Task { name: "payments", list_price: 1500 },
    Task { name: "catalog", list_price: 3000, needs: ["design"] },
    Task { name: "checkout", list_price: 2000, needs: ["catalog", "payments"] },
    Task { name: "calendar", list_price: 3500, needs: ["design"] },
    Task { name: "reservations", list_price: 1500, needs: ["calendar", "payments"] },
  ]
  Plan(tasks, [
    Feature { name: "pages", needs: ["content"] },
    Feature { name: "shop", needs: ["checkout"] },
    Feature { name: "booking", needs: ["reservations"] },
  ])
}

// The pages and the shop list at 10,000, so the bid has 20% off.
pub fn website_agreement(discount_covers: DiscountScope = :swaps) -> Agreement {
  Agreement {
    features: ["pages", "shop"],
    price: 8000,
    milestones: [
      Milestone { name: "Deposit", amount: 3000 },
      Milestone { name: "Beta", amount: 2000 },
      Milestone { name: "Launch", amount: 3000 },
    ],
    terms: Terms { cancellation_fee_percent: 10, discount_covers },
  }
}

// The deposit is paid, and 4,000 of the 8,000 is built.
pub fn halfway_website(discount_covers: DiscountScope = :swaps) -> Project {
  var project = Project(website_plan(), website_agreement(discount_covers))
  project.record_payment(3000)
  project.record_progress("design", 100)
  project.record_progress("payments", 100)
  project.record_progress("catalog", 50)
  project
}
