# Recycling bale mass balance

An HTTP service on Postgres that reconciles a sorting plant's weigh tickets, for each material and
week.
