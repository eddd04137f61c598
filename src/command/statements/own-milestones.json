{"changes":[{"change":{"drop":["shop"],"add":["booking"],"price":8000.00,"milestones":[{"name":"Booking deposit","amount":1000.00},{"name":"Pages live","amount":1500.00,"feature":"pages"},{"name":"Booking live","amount":2500.00,"feature":"booking"}]},"repricing":{"old_price":8000.00,"credit":2800.00,"cancellation_fee":280.00,"new_work":5000.00,"discount":700.00,"fee_waived":0.00,"concession":1780.00},"new_price":8000.00}],"statement":{"features":[{"name":"pages","status":"included"},{"name":"shop","status":"abandoned"},{"name":"booking","status":"included"}],"tasks":[{"name":"design","status":"needed","percent_done":100,"built":1600.00,"charge":1600.00},{"name":"content","status":"needed","percent_done":0,"built":0.00,"charge":1200.00},{"name":"payments","status":"reusable","percent_done":100,"built":1200.00,"charge":1200.00},{"name":"catalog","status":"wasted","percent_done":50,"built":1200.00,"charge":1320.00},{"name":"checkout","status":"canceled","percent_done":0,"built":0.00,"charge":160.00},{"name":"calendar","status":"needed","percent_done":0,"built":0.00,"charge":1764.00},{"name":"reservations","status":"needed","percent_done":0,"built":0.00,"charge":756.00}],"revised_price":8000.00,"paid":4200.00,"refunded":0.00,"refund_due":0.00,"milestones":[{"name":"Pages live","amount":1300.00,"feature":"pages"},{"name":"Booking live","amount":2500.00,"feature":"booking"}],"due_on_stopping":452.00,"conceded":1780.00}}
