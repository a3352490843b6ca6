// The Go side of splitter.stet. It only splits. submission.stet decides what's too large or damaged.
package main

import (
	"bytes"
	"errors"
	"io"
	"mime"
	"mime/multipart"
)

func Boundary(contentType []byte) ([]byte, error) {
	mediaType, params, err := mime.ParseMediaType(string(contentType))
	if err != nil {
		return nil, err
	}
	if mediaType != "multipart/form-data" || params["boundary"] == "" {
		return nil, errors.New("its Content-Type isn't multipart/form-data with a boundary")
	}
	return []byte(params["boundary"]), nil
}

func Split(body []byte, boundary []byte, partCount Int, partBytes Int) ([]Part, error) {
	reader := multipart.NewReader(bytes.NewReader(body), string(boundary))
	var parts []Part
	for Int(len(parts)) < partCount {
		part, err := reader.NextPart()
		// Only a bare io.EOF is the end. One that's wrapped means that the form was cut short.
		if err == io.EOF {
			break
		}
		if err != nil {
			return nil, err
		}
		content, err := io.ReadAll(io.LimitReader(part, int64(partBytes)))
		if err != nil {
			return nil, err
		}
		parts = append(parts, Part{
			Name:     []byte(part.FormName()),
			FileName: []byte(part.FileName()),
			Encoding: []byte(part.Header.Get("Content-Transfer-Encoding")),
			Content:  content,
		})
	}
	return parts, nil
}
