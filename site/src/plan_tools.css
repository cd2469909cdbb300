.plan-tools { display: flex; flex-wrap: wrap; align-items: center; justify-content: center; gap: 0.4rem }
label { display: flex; align-items: center; gap: 0.4rem; font-weight: 500 }
