// What the founders tell prospects about each plan.
import error
import json { Json }
import unicode
import ./plans { Plan }
import ./texts { PlanDescription, PlanName }

pub data PlanText { name: PlanName, description: PlanDescription = "" }

pub data PlanTexts {
  basic: PlanText = PlanText { name: "Basic" },
  standard: PlanText = PlanText { name: "Standard" },
  premium: PlanText = PlanText { name: "Premium" },
}

pub PlanTexts is Json

pub fn PlanTexts.of_plan(self, plan: Plan) -> PlanText {
  match plan {
    :basic => @basic
    :standard => @standard
    :premium => @premium
  }
}

pub data NewPlan { name: PlanName? = none, description: PlanDescription = "" }
pub NewPlan is Json { null_is_none = false }

pub data NewPlans is Json {
  basic: NewPlan = NewPlan {},
  standard: NewPlan = NewPlan {},
  premium: NewPlan = NewPlan {},
}

fn NewPlan.with_default(self, usual: PlanText) -> PlanText {
  PlanText { name: @name else usual.name, description: @description }
}

pub fn NewPlans.with_defaults(self) -> PlanTexts {
  usual = PlanTexts {}
  PlanTexts {
    basic: @basic.with_default(usual.basic),
    standard: @standard.with_default(usual.standard),
    premium: @premium.with_default(usual.premium),
  }
}

pub fn PlanTexts.check_names_differ(self) {
  names = [@basic, @standard, @premium].map(plan => unicode.name_key(plan.name))
  if Set.of(names).size < names.size {
    fail error.bad_request("The three plans' names must differ.")
  }
}
