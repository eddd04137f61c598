{"changes":[{"change":{"drop":["pages","shop"],"add":[]},"repricing":{"old_price":8000.00,"credit":4000.00,"cancellation_fee":400.00,"new_work":0.00,"discount":0.00,"fee_waived":0.00,"concession":0.00},"new_price":4400.00}],"statement":{"features":[{"name":"pages","status":"abandoned"},{"name":"shop","status":"abandoned"}],"tasks":[{"name":"design","status":"wasted","percent_done":100,"built":1600.00,"charge":1600.00},{"name":"content","status":"canceled","percent_done":0,"built":0.00,"charge":120.00},{"name":"payments","status":"wasted","percent_done":100,"built":1200.00,"charge":1200.00},{"name":"catalog","status":"wasted","percent_done":50,"built":1200.00,"charge":1320.00},{"name":"checkout","status":"canceled","percent_done":0,"built":0.00,"charge":160.00}],"revised_price":4400.00,"paid":4000.00,"refunded":0.00,"refund_due":0.00,"milestones":[{"name":"Closing","amount":400.00}],"due_on_stopping":400.00,"conceded":0.00}}
