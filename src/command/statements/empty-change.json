{"changes":[{"change":{"drop":[],"add":[]},"repricing":{"old_price":8000.00,"credit":0.00,"cancellation_fee":0.00,"new_work":0.00,"discount":0.00,"fee_waived":0.00,"concession":0.00},"new_price":8000.00}],"statement":{"features":[{"name":"pages","status":"included"},{"name":"shop","status":"included"}],"tasks":[{"name":"design","status":"needed","percent_done":100,"built":1600.00,"charge":1600.00},{"name":"content","status":"needed","percent_done":0,"built":0.00,"charge":1200.00},{"name":"payments","status":"needed","percent_done":100,"built":1200.00,"charge":1200.00},{"name":"catalog","status":"needed","percent_done":50,"built":1200.00,"charge":2400.00},{"name":"checkout","status":"needed","percent_done":0,"built":0.00,"charge":1600.00}],"revised_price":8000.00,"paid":3000.00,"refunded":0.00,"refund_due":0.00,"milestones":[{"name":"Beta","amount":2000.00},{"name":"Launch","amount":3000.00}],"due_on_stopping":1400.00,"conceded":0.00}}
