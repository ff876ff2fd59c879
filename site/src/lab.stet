// What the people at the page have chosen.
import ./chart { Order }

pub var chart_order = Order.by_number

pub fn order_chart(order: Order) { @chart_order = order }
