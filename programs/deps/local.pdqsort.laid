7ac6c63dbe39e12929cd4969871edf81d7a9d5fc0f4fbfa64f7f377f50d9d737227e398950855d31816d3513a5cac07b
