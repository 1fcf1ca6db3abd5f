{
  "retry_window": 900,
  "anonymous_retry_window": 120,
  "max_start_wait": 60,
  "min_speed_percent": 80,
  "min_kwh": 0.5,
  "enough_kwh": 20,
  "troubled_weight_percent": 50,
  "grades": { "a": 98, "b": 95, "c": 90, "d": 80 }
}
