{"changes":[{"change":{"drop":["shop"],"add":[]},"repricing":{"old_price":8000.00,"credit":4600.00,"cancellation_fee":460.00,"new_work":0.00,"discount":0.00,"fee_waived":0.00,"concession":0.00},"new_price":3860.00},{"change":{"drop":[],"add":["shop"]},"repricing":{"old_price":3860.00,"credit":0.00,"cancellation_fee":0.00,"new_work":5750.00,"discount":0.00,"fee_waived":460.00,"concession":0.00},"new_price":9150.00},{"change":{"drop":["shop"],"add":[]},"repricing":{"old_price":9150.00,"credit":5750.00,"cancellation_fee":575.00,"new_work":0.00,"discount":0.00,"fee_waived":0.00,"concession":0.00},"new_price":3975.00}],"statement":{"features":[{"name":"pages","status":"included"},{"name":"shop","status":"abandoned"}],"tasks":[{"name":"design","status":"needed","percent_done":0,"built":0.00,"charge":1600.00},{"name":"content","status":"needed","percent_done":0,"built":0.00,"charge":1200.00},{"name":"payments","status":"wasted","percent_done":50,"built":600.00,"charge":675.00},{"name":"catalog","status":"canceled","percent_done":0,"built":0.00,"charge":300.00},{"name":"checkout","status":"canceled","percent_done":0,"built":0.00,"charge":200.00}],"revised_price":3975.00,"paid":0.00,"refunded":0.00,"refund_due":0.00,"milestones":[{"name":"Deposit","amount":1490.63},{"name":"Beta","amount":993.75},{"name":"Launch","amount":1490.62}],"due_on_stopping":1455.00,"conceded":0.00}}
