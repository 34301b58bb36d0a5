input { width: 6rem; text-align: right; font-weight: 600 }
