.slip {
  position: sticky;
  bottom: 12px;
  z-index: 3;
  display: grid;
  gap: 8px;
  max-width: 640px;
  margin: 12px auto;
  padding: 10px 16px 14px;
  border: 2px solid var(--ink);
  background: #fdf4cd;
  box-shadow: 0 6px 20px #0005;
}

header { display: flex; justify-content: space-between; gap: 12px }
h3.typed { margin: 0; font: 700 16px var(--typed) }
dl { display: grid; grid-template-columns: repeat(auto-fit, minmax(125px, 1fr)); gap: 6px; margin: 0 }
dd { margin: 0; font-size: 15px }
.choices { display: flex; flex-wrap: wrap; align-items: center; gap: 6px }
.choices p { margin-left: 6px }
form.choices { flex-direction: row; column-gap: 12px; max-width: none }
label { flex: 1 1 240px; display: flex; flex-direction: row; align-items: baseline; gap: 8px }
input { flex: 1; min-width: 0 }
