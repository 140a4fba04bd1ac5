// What can still get into an order if the cook cleans some equipment when it comes in.
part proofs/cleaning

import ./kitchen { Kitchen }
import ./trail { Link, Route, Step, is_path, reaches, reaches_itself, reaches_next }

// A step of one order, with the equipment that has been cleaned by the time that it's cooked.
pub data OrderStep { step: Step, cleaned: List<Text> = [] }

pub OrderStep is Link {
  fn as_step(self) -> read Step { @step }

  spec fn leads_to(self, kitchen: Kitchen, next: OrderStep) -> Bool {
    not (@step is :equipment(name) and @cleaned.has(name))
      and @step.leads_to(kitchen, next.step)
      and next.cleaned == if is_made_to_order(kitchen, @step) { @cleaned } else { [] }
  }

  fn nexts(self, kitchen: Kitchen) -> List<OrderStep> {
    if @step is :equipment(name) and @cleaned.has(name) { return [] }

    // A batch, and whatever other orders left in the equipment, were cooked before the cleaning.
    cleaned = if is_made_to_order(kitchen, @step) { @cleaned[..] } else { [] }
    @step.nexts(kitchen).map(step => OrderStep { step, cleaned })
  }
}

// A step of an order that's only followed as far as its equipment.
pub data OwnStep { order: OrderStep }

pub OwnStep is Link {
  fn as_step(self) -> read Step { @order.step }

  spec fn leads_to(self, kitchen: Kitchen, next: OwnStep) -> Bool {
    @order.step is not :equipment(_) and @order.leads_to(kitchen, next.order)
  }

  fn nexts(self, kitchen: Kitchen) -> List<OwnStep> {
    if @order.step is :equipment(_) { return [] }
    @order.nexts(kitchen).map(order => OwnStep { order })
  }
}

// Returns the equipment that the order goes in at this step, unless it has been cleaned.
pub fn OrderStep.unclean_equipment(self) -> Str? {
  if @step is :equipment(name) and not @cleaned.has(name) { name } else { none }
}

pub fn is_made_to_order(kitchen: Kitchen, step: Step) -> Bool {
  step is :part(food)
    and kitchen.recipes.get(food.name) is some(recipe)
    and recipe.made is :to_order
}
