<svg xmlns="http://www.w3.org/2000/svg" width="310" height="240">
  <path d="M20 10v22M75 130v26M118 60v18M163 190v24M214 25v26M252 110v20M291 170v22M44 200v16" stroke="#b9c8ff" stroke-opacity=".16" stroke-linecap="round"/>
</svg>
